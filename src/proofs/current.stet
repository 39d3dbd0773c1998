part of sheet

spec fn Sheet.starts_in_order(self, count: Int) -> Bool {
  0 <= count <= @rows.size
    and (every number in 0..count { @rows[number].day != not_yet })
    and every j in 0..count {
      every i in 0..j { @name(@rows[i]).less(@name(@rows[j])) }
    }
}

// These are all the rows from `first` to `end` that have come about.
spec fn Sheet.are_all_from(self, order: [Row], first: Int, end: Int) -> Bool {
  0 <= first <= end <= @rows.size
    and (every row in order {
      @has_row(row) and first <= row.number < end and row.day != not_yet
    })
    and every number in first..end { @rows[number].day == not_yet or order.has(@rows[number]) }
}

spec fn Sheet.is_stably_sorted(self, order: [Row]) -> Bool {
  every j in 0..order.size {
    every i in 0..j {
      not @name(order[j]).less(@name(order[i]))
        and (@name(order[i]) != @name(order[j]) or order[i].number < order[j].number)
    }
  }
}

spec fn Sheet.ends_run(self, sorted: [Row], at: Int) -> Bool {
  0 <= at < sorted.size and (at + 1 == sorted.size or @name(sorted[at]).less(@name(sorted[at + 1])))
}

spec fn Sheet.are_last_of_runs(self, kept: [Row], sorted: [Row], done: Int) -> Bool {
  0 <= done <= sorted.size
    and @is_in_order(kept)
    and (every row in kept {
      any at in 0..done { @ends_run(sorted, at) and sorted[at] == row }
    })
    and (done == sorted.size or every row in kept { @name(row).less(@name(sorted[done])) })
    and every at in 0..done {
      (done < sorted.size and @name(sorted[at]) == @name(sorted[done]))
        or any row in kept { @name(row) == @name(sorted[at]) }
    }
}

proof fn Sheet.keeps_last(self, kept: [Row], sorted: [Row], done: Int) {
  require @is_stably_sorted(sorted), @are_last_of_runs(kept, sorted, done), done < sorted.size
  claim @are_last_of_runs(
    if @ends_run(sorted, done) { kept + [sorted[done]] } else { kept },
    sorted,
    done + 1,
  )

  prove @ends_run(sorted, done) or @name(sorted[done]) == @name(sorted[done + 1])
  prove (kept + [sorted[done]])[kept.size] == sorted[done]
}

spec fn Sheet.are_latest(self, later: [Row], first: Int) -> Bool {
  0 <= first
    and @is_in_order(later)
    and (every row in later {
      @has_row(row) and row.number >= first and meaning.stands(@facts(), row.number)
    })
    and every number in first..@rows.size {
      @rows[number].day == not_yet or any row in later { @name(row) == @name(@rows[number]) }
    }
}

proof fn Sheet.facts_match(self) {
  claim @facts().size == @rows.size
  claim every number in 0..@rows.size {
    @facts()[number].day == @rows[number].day
      and @facts()[number].castle == @name(@rows[number])
      and @facts()[number].target.size == @rows[number].target.size()
      and @rows[number].number == number
  }
}

proof fn Sheet.last_of_run_stands(self, sorted: [Row], first: Int, at: Int) {
  require @is_stably_sorted(sorted), @are_all_from(sorted, first, @rows.size), @ends_run(sorted, at)
  claim meaning.stands(@facts(), sorted[at].number)

  @facts_match()
  prove every j in at + 1..sorted.size { @name(sorted[at]).less(@name(sorted[j])) }
  prove every row in sorted {
    @name(row) != @name(sorted[at]) or row.number <= sorted[at].number
  }
}

proof fn Sheet.last_of_runs_are_latest(self, kept: [Row], sorted: [Row], first: Int) {
  require @is_stably_sorted(sorted), @are_all_from(sorted, first, @rows.size)
  require @are_last_of_runs(kept, sorted, sorted.size)
  claim @are_latest(kept, first)

  prove every at in 0..sorted.size {
    if @ends_run(sorted, at) { meaning.stands(@facts(), sorted[at].number) }
  } by {
    @last_of_run_stands(sorted, first, at)
  }
}

// The copied rows before `next`, and the later ones before `place`, have been merged.
spec fn Sheet.is_merged(
  self,
  current: [Row],
  copied: Int,
  next: Int,
  later: [Row],
  place: Int,
) -> Bool {
  0 <= next <= copied <= @rows.size
    and 0 <= place <= later.size
    and current.size <= next + place
    and @is_in_order(current)
    and (every row in current { @has_row(row) and @is_held(row.number) })
    and (next == copied or every row in current { @name(row).less(@name(@rows[next])) })
    and (place == later.size or every row in current { @name(row).less(@name(later[place])) })
    and (next == copied or every done in 0..place { @name(later[done]).less(@name(@rows[next])) })
    and (every number in 0..next { not @is_held(number) or current.has(@rows[number]) })
    and every done in 0..place { later[done].target.size() == 0 or current.has(later[done]) }
}

spec fn with_held(current: [Row], row: Row) -> [Row] {
  if row.target.size() > 0 { current + [row] } else { current }
}

proof fn Sheet.merges_copy(self, current: [Row], copied: Int, next: Int, later: [Row], place: Int) {
  require @starts_in_order(copied),
    @are_latest(later, copied),
    @is_merged(current, copied, next, later, place)
  require next < copied, place == later.size or @name(@rows[next]).less(@name(later[place]))
  claim @is_merged(with_held(current, @rows[next]), copied, next + 1, later, place)

  @facts_match()
  prove every at in 0..later.size { @name(later[at]) != @name(@rows[next]) }
  prove meaning.stands(@facts(), next)
  prove @is_held(next) == (@rows[next].target.size() > 0)
}

proof fn Sheet.merges_added(
  self,
  current: [Row],
  copied: Int,
  next: Int,
  later: [Row],
  place: Int,
) {
  require @starts_in_order(copied),
    @are_latest(later, copied),
    @is_merged(current, copied, next, later, place)
  require place < later.size, next == copied or not @name(@rows[next]).less(@name(later[place]))

  spec is_superseded = next < copied and not @name(later[place]).less(@name(@rows[next]))
  claim @is_merged(
    with_held(current, later[place]),
    copied,
    next + Int(is_superseded),
    later,
    place + 1,
  )

  @facts_match()
  prove @is_held(later[place].number) == (later[place].target.size() > 0)
  prove not is_superseded or @name(later[place]) == @name(@rows[next])
  prove not is_superseded or not @is_held(next)
}

proof fn Sheet.merge_ends(self, current: [Row], copied: Int, later: [Row]) {
  require @are_latest(later, copied), @is_merged(current, copied, copied, later, later.size)
  claim every number in 0..@rows.size {
    if @is_held(number) { current.has(@rows[number]) }
  }

  @facts_match()
  prove every number in copied..@rows.size {
    if @is_held(number) { current.has(@rows[number]) }
  } by {
    if later.find_where(row => @name(row) == @name(@rows[number])) is some(at) {
      prove later[at].number == number
    }
  }
}
