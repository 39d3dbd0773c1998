part of sheet

spec fn Span.is_in(self, text: [u8]) -> Bool { @at <= @end <= text.size }

spec fn Span.of(self, text: [u8]) -> [u8] {
  if @is_in(text) { text[@at..@end] } else { [] }
}

spec fn is_row(row: Row, text: [u8]) -> Bool {
  row.castle.is_in(text)
    and row.target.is_in(text)
    and row.prefix.is_of(row.castle.of(text))
    and text.get(row.castle.end) == '\t'
    and (row.day == not_yet or day.is_day(row.day))
}

spec fn are_rows(rows: [Row], text: [u8]) -> Bool {
  every number, row in rows { is_row(row, text) and row.number == number }
}

proof fn rows_stay(rows: [Row], text: [u8], more: [u8]) {
  require are_rows(rows, text)
  claim are_rows(rows, text + more) and facts_of(rows, text + more) == facts_of(rows, text)
}

// From `start` on, the text has these lines, which end at `ends`.
spec fn is_split(text: [u8], start: Int, ends: [u16], texts: [List<u8>]) -> Bool {
  0 <= start and ends.size == texts.size and every line in 0..ends.size {
    0 <= lines.line_start(ends, line, start) <= ends[line] < text.size
      and text[ends[line]] == '\n'
      and text[lines.line_start(ends, line, start)..ends[line]] == texts[line]
  }
}

spec fn high_bytes_of(texts: [List<u8>]) -> Int { texts.sum(line => lines.high_bytes_in(line)) }

spec fn Sheet.has_appended(self, start: Int, texts: [List<u8>]) -> Bool {
  @size + lines.padding <= @text.size
    and is_split(@text[..@size], start, @ends.all(), texts)
    and @ends.high_bytes == high_bytes_of(texts)
}

proof fn splits(before: [u8], entries: [u8], ends: [u16]) {
  require lines.are_ends(ends, entries, before.size, entries.size)
  require entries.size == 0 or entries[entries.size - 1] == '\n'
  claim is_split(before + entries, before.size, ends, meaning.lines_of(entries))
  claim lines.high_bytes_in(entries) == high_bytes_of(meaning.lines_of(entries))

  splits_up_to(entries, before.size, ends, ends.size)
}

proof fn splits_up_to(entries: [u8], origin: Int, ends: [u16], count: Int) {
  require lines.are_ends(ends, entries, origin, entries.size), 0 <= count <= ends.size
  decreases count

  spec done = entries[..lines.line_start(ends, count, origin) - origin]
  claim meaning.lines_of(done).size == count
  claim every line in 0..count {
    meaning.lines_of(done)[line]
      == entries[lines.line_start(ends, line, origin) - origin..ends[line] - origin]
  }

  claim lines.high_bytes_in(done) == high_bytes_of(meaning.lines_of(done))

  if count > 0 {
    splits_up_to(entries, origin, ends, count - 1)
    spec start = lines.line_start(ends, count - 1, origin) - origin
    spec last = entries[start..ends[count - 1] - origin]
    prove done == entries[..start] + last + "\n"
  }
}

// The entry is what the end of the text says, from `at` on.
spec fn is_read_as(entry: Carving, text: [u8], at: Int, is_leaf: Bool, named: Int) -> Bool {
  0 <= at <= text.size and match entry {
    :names(row) => is_row(row, text)
      and row.number == named
      and meaning.entry_in(text[at..], is_leaf) == Noted {
        day: row.day,
        castle: row.castle.of(text),
        target: row.target.of(text),
        refers_to: none,
      }
    :refers(reference) => is_leaf
      and reference.target.is_in(text)
      and reference.number < min(named, 1 << 14)
      and meaning.entry_in(text[at..], is_leaf) == Noted {
        day: reference.day,
        castle: [],
        target: reference.target.of(text),
        refers_to: Int(reference.number),
      }
  }
}

spec fn namings_in(texts: [List<u8>], is_leaf: Bool) -> Int {
  texts.count(line => meaning.entry_in(line, is_leaf).refers_to is none)
}

spec fn digits_in(texts: [List<u8>], is_leaf: Bool) -> Int {
  texts.size * date_width
    + if is_leaf {
      (texts.size - namings_in(texts, is_leaf)) * reference_width
    } else {
      texts.size * number_width
    }
}

proof fn only_digits_are_high(texts: [List<u8>], is_leaf: Bool) {
  require every line in texts { is_well_formed(line, is_leaf) }
  decreases texts.size
  claim high_bytes_of(texts) >= digits_in(texts, is_leaf)
  claim if high_bytes_of(texts) == digits_in(texts, is_leaf) {
    every line in texts { has_names_in_utf8(meaning.entry_in(line, is_leaf), is_leaf) }
  }

  if texts.last() is some(last) {
    only_digits_are_high(texts[..texts.size - 1], is_leaf)
    only_digits_are_high_in(last, is_leaf)
  }
}

proof fn only_digits_are_high_in(line: [u8], is_leaf: Bool) {
  require is_well_formed(line, is_leaf)

  spec entry = meaning.entry_in(line, is_leaf)
  spec digits = date_width
    + if not is_leaf { number_width } else if entry.refers_to is none { 0 } else { reference_width }
  claim lines.high_bytes_in(line) >= digits
  claim if lines.high_bytes_in(line) == digits { has_names_in_utf8(entry, is_leaf) }

  prove lines.high_bytes_in(line[..4]) == 4
  if entry.refers_to is none {
    prove is_leaf or lines.high_bytes_in(entry.target[..5]) == 5
    prove is_leaf or lines.high_bytes_in(entry.target) >= 5
    prove lines.high_bytes_in(line)
      == 4 + lines.high_bytes_in(entry.castle) + lines.high_bytes_in(entry.target)
  } else {
    prove line == line[..4] + "\t" + line[5..7] + entry.target
  }

  if lines.high_bytes_in(entry.castle) == 0 { utf8_ascii(entry.castle) }
}

spec fn stands_for(entry: Carving, text: [u8], noted: Noted) -> Bool {
  match entry {
    :names(row) => is_row(row, text)
      and day.is_day(row.day)
      and noted == Noted {
        day: row.day,
        castle: row.castle.of(text),
        target: row.target.of(text),
        refers_to: none,
      }
    :refers(reference) => reference.target.is_in(text)
      and day.is_day(reference.day)
      and noted == Noted {
        day: reference.day,
        castle: [],
        target: reference.target.of(text),
        refers_to: Int(reference.number),
      }
  }
}

spec fn Row.fact(self, text: [u8]) -> Fact {
  Fact { day: @day, castle: @castle.of(text), target: @target.of(text) }
}

// What a search would have, if it stopped partway through an inscription.
spec fn progress_of(
  start: Progress,
  best: Row?,
  latest: Reference?,
  next: Day?,
  named: Int,
  text: [u8],
) -> Progress {
  so_far = if best is some(row) {
    Progress { named, best: row.fact(text), number: row.number, next }
  } else {
    Progress { ..start, named, next }
  }

  if latest is some(reference) and so_far.best is some(found) {
    Progress {
      ..so_far,
      best: Fact { day: reference.day, castle: found.castle, target: reference.target.of(text) },
    }
  } else {
    so_far
  }
}

spec fn facts_of(rows: [Row], text: [u8]) -> [Fact] { rows.map(row => row.fact(text)) }
