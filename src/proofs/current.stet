part of sheet

spec fn Sheet.starts_in_order(self, count: Int) -> Bool {
  0 <= count <= @rows.size
    and (every number in 0..count { @rows[number].day != not_yet })
    and every j in 0..count {
      every i in 0..j { @name(@rows[i]).less(@name(@rows[j])) }
    }
}

// These are all the rows from `first` to `end` that have come about.
spec fn Sheet.are_all_from(self, order: [Row], first: Int, end: Int) -> Bool {
  0 <= first <= end <= @rows.size
    and (every row in order {
      @has_row(row) and first <= row.number < end and row.day != not_yet
    })
    and every number in first..end { @rows[number].day == not_yet or order.has(@rows[number]) }
}

spec fn Sheet.is_stably_sorted(self, order: [Row]) -> Bool {
  every j in 0..order.size {
    every i in 0..j {
      not @name(order[j]).less(@name(order[i]))
        and (@name(order[i]) != @name(order[j]) or order[i].number < order[j].number)
    }
  }
}

spec fn Sheet.ends_run(self, sorted: [Row], at: Int) -> Bool {
  0 <= at < sorted.size and (at + 1 == sorted.size or @name(sorted[at]).less(@name(sorted[at + 1])))
}

spec fn Sheet.are_last_of_runs(self, kept: [Row], sorted: [Row], done: Int) -> Bool {
  0 <= done <= sorted.size
    and @is_in_order(kept)
    and (every row in kept {
      any at in 0..done { @ends_run(sorted, at) and sorted[at] == row }
    })
    and (done == sorted.size or every row in kept { @name(row).less(@name(sorted[done])) })
    and every at in 0..done {
      (done < sorted.size and @name(sorted[at]) == @name(sorted[done]))
        or any row in kept { @name(row) == @name(sorted[at]) }
    }
}

spec fn Sheet.are_latest(self, later: [Row], first: Int) -> Bool {
  0 <= first
    and @is_in_order(later)
    and (every row in later {
      @has_row(row) and row.number >= first and meaning.stands(@facts(), row.number)
    })
    and every number in first..@rows.size {
      @rows[number].day == not_yet or any row in later { @name(row) == @name(@rows[number]) }
    }
}

proof fn Sheet.facts_match(self) {
  claim @facts().size == @rows.size
  claim every number in 0..@rows.size {
    @facts()[number].day == @rows[number].day
      and @facts()[number].castle == @name(@rows[number])
      and @facts()[number].target.size == @rows[number].target.size()
      and @rows[number].number == number
  }
}

proof fn Sheet.last_of_runs_are_latest(self, kept: [Row], sorted: [Row], first: Int) {
  require @is_stably_sorted(sorted), @are_all_from(sorted, first, @rows.size)
  require @are_last_of_runs(kept, sorted, sorted.size)
  claim @are_latest(kept, first)
}

// The copied rows before `next`, and the later ones before `place`, have been merged.
spec fn Sheet.is_merged(
  self,
  current: [Row],
  copied: Int,
  next: Int,
  later: [Row],
  place: Int,
) -> Bool {
  0 <= next <= copied <= @rows.size
    and 0 <= place <= later.size
    and current.size <= next + place
    and @is_in_order(current)
    and (every row in current { @has_row(row) and @is_held(row.number) })
    and (next == copied or every row in current { @name(row).less(@name(@rows[next])) })
    and (place == later.size or every row in current { @name(row).less(@name(later[place])) })
    and (next == copied or every done in 0..place { @name(later[done]).less(@name(@rows[next])) })
    and (every number in 0..next { not @is_held(number) or current.has(@rows[number]) })
    and every done in 0..place { later[done].target.size() == 0 or current.has(later[done]) }
}

spec fn with_held(current: [Row], row: Row) -> [Row] {
  if row.target.size() > 0 { current + [row] } else { current }
}

proof fn Sheet.merges_copy(self, current: [Row], copied: Int, next: Int, later: [Row], place: Int) {
  require @starts_in_order(copied),
    @are_latest(later, copied),
    @is_merged(current, copied, next, later, place)
  require next < copied, place == later.size or @name(@rows[next]).less(@name(later[place]))
  claim @is_merged(with_held(current, @rows[next]), copied, next + 1, later, place)

  @facts_match()
}

proof fn Sheet.merges_added(
  self,
  current: [Row],
  copied: Int,
  next: Int,
  later: [Row],
  place: Int,
) {
  require @starts_in_order(copied),
    @are_latest(later, copied),
    @is_merged(current, copied, next, later, place)
  require place < later.size, next == copied or not @name(@rows[next]).less(@name(later[place]))

  spec is_superseded = next < copied and not @name(later[place]).less(@name(@rows[next]))
  claim @is_merged(
    with_held(current, later[place]),
    copied,
    next + Int(is_superseded),
    later,
    place + 1,
  )
}
