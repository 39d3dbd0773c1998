// The search of one node's entries, which `who` makes at each level of the tree.
part of sheet

// The search of one node for the latest entry for a castle. In a branch it settles for the nearest
// castle before that one.
pub type Search {
  castle: List<u8>,  // with padding
  size: Size,
  pub readonly until: Day,
  named: Size = 0,  // how many of the node's entries so far have named their castle
  pub readonly best: Found? = none,
  pub readonly next: Day? = none,  // the day of the entry that supersedes `best`
}
  claim @castle.size == @size + lines.padding and @named <= longest_text
  claim if @best is some(found) { found.prefix.is_of(found.castle) }
  // What it finds is never dated after the day that's asked about. What supersedes it always is.
  claim if @best is some(found) { day.is_day(found.day) and found.day <= @until }
  claim if @next is some(later) { day.is_day(later) and later > @until }

pub data Found { prefix: Prefix, day: Day, castle: List<u8>, target: List<u8>, number: u16 }

pub spec fn Search.wanted(self) -> [u8] { @castle[..@size] }

pub spec fn Search.progress(self) -> Progress {
  found = @best else return Progress { named: @named, next: @next }
  best = Fact { day: found.day, castle: found.castle, target: found.target }
  Progress { named: @named, best, number: found.number, next: @next }
}

pub fn Search.new(castle: [u8], until: Day) -> Search {
  claim result.wanted() == castle and result.until == until and result.progress() == Progress {}

  Search { castle: lines.padded(castle), size: castle.size, until }
}

// Goes on with a search, through the node's next inscription. The sheet doesn't keep the entries,
// so a lookup touches little memory.
pub simd fn Sheet.search(edit self, entries: [u8], edit search: Search) {
  claim never panics
  claim @is_leaf == old @is_leaf
    and search.wanted() == old search.wanted()
    and search.until == old search.until
  claim if succeeds { is_readable(entries, @is_leaf) }
  claim if succeeds {
    search.progress() == meaning.searched(
      old search.progress(),
      meaning.entries_in(entries, @is_leaf),
      search.wanted(),
      search.until,
      @is_leaf,
    )
  }

  @start_node(@is_leaf)
  _ = @append(entries)

  // Each of these gets a loop of its own, which doesn't have to ask.
  spec texts = meaning.lines_of(entries)
  if @is_leaf {
    @search_lines(true, edit search, proof_only(texts))
  } else {
    @search_lines(false, edit search, proof_only(texts))
  }
}

inline fn Sheet.search_lines(
  self,
  is_leaf: Bool,
  edit search: Search,
  texts: ProofOnly<List<List<u8>>>,
) {
  proved require is_leaf == @is_leaf and @has_appended(0, texts)
  claim never panics
  claim if succeeds {
    every line in texts { is_readable_line(line, is_leaf) }
  }

  claim search.wanted() == old search.wanted() and search.until == old search.until
  claim if succeeds {
    search.progress() == meaning.searched(
      old search.progress(),
      texts.map(line => meaning.entry_in(line, is_leaf)),
      search.wanted(),
      search.until,
      is_leaf,
    )
  }

  spec all = texts.map(line => meaning.entry_in(line, is_leaf))
  castle = search.castle[..search.size]
  wanted = lines.prefix(search.castle, 0, search.size)
  until = search.until
  var low = if is_leaf { wanted } else { search.best?.prefix else Prefix { high: 0, low: 0 } }
  var best: Row? = none
  var latest: Reference? = none
  var next = search.next
  var number = search.best?.number else u16.max_value()
  var at: Size = 0, named = search.named
  for line, newline in @ends.all() {
    invariant at == lines.line_start(@ends.all(), line, 0) and named <= longest_text
    invariant named == search.named + namings_in(texts[..line], is_leaf)
    invariant every done in texts[..line] { is_well_formed(done, is_leaf) }
    invariant if best is some(row) {
      is_row(row, @text[..@size]) and day.is_day(row.day) and row.day <= until
    }

    invariant if latest is some(reference) {
      is_leaf
        and reference.target.is_in(@text[..@size])
        and day.is_day(reference.day)
        and reference.day <= until
        and (best is not none or search.best is not none)
    }

    invariant if next is some(later) { day.is_day(later) and later > until }
    invariant number
      == if best is some(row) { row.number } else { search.best?.number else u16.max_value() }
    invariant low
      == if is_leaf {
        wanted
      } else if best is some(row) {
        row.prefix
      } else {
        search.best?.prefix else Prefix { high: 0, low: 0 }
      }

    invariant progress_of(search.progress(), best, latest, next, named, @text[..@size])
      == meaning.searched(search.progress(), all[..line], castle, until, is_leaf)

    spec before = progress_of(search.progress(), best, latest, next, named, @text[..@size])
    prove all[..line + 1][..line] == all[..line]
    prove meaning.searched(search.progress(), all[..line + 1], castle, until, is_leaf)
      == meaning.search_step(before, all[line], castle, until, is_leaf)

    prove @text[at..newline] == texts[line]
    entry = entry_at(@text, at, newline, is_leaf, named)
    prove stands_for(entry, @text[..@size], all[line])
    at = Int(newline) + 1
    match entry {
      :refers(reference) => if reference.number == number {
        if reference.day <= until {
          (latest, next) = (reference, none)
        } else if next is none {
          next = reference.day
        }
      }
      :names(row) => {
        named += 1
        proof lines.prefixes_sort(wanted, castle, row.prefix, all[line].castle)
        proof if not is_leaf and before.best is some(so_far) {
          lines.prefixes_sort(row.prefix, all[line].castle, low, so_far.castle)
        }

        is_too_late = (row.day > until) & (next is not none)
        if wanted.is_before(row.prefix) | row.prefix.is_before(low) | is_too_late { continue }

        name = @bytes(row.castle)
        is_better = if is_leaf {
          name == castle
        } else if best is some(so_far) {
          not castle.less(name) and not name.less(@bytes(so_far.castle))
        } else {
          not castle.less(name) and not (search.best is some(earlier) and name.less(earlier.castle))
        }

        if not is_better { continue }
        if row.day <= until {
          (best, low, number, latest, next) = (row, row.prefix, row.number, none, none)
        } else if best is some(so_far) {
          if name == @bytes(so_far.castle) { next = row.day }
        } else if search.best is some(earlier) and name == earlier.castle {
          next = row.day
        }
      }
    }
  }

  @check_names(0, named - search.named, texts)
  (search.named, search.next) = (named, next)
  if best is some(row) {
    search.best = Found {
      prefix: row.prefix,
      day: row.day,
      castle: @bytes(row.castle),
      target: @bytes(row.target),
      number,
    }
  }

  if latest is some(reference) and edit search.best is some(found) {
    (found.day, found.target) = (reference.day, @bytes(reference.target))
  }
}
