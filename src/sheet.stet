// Reads a node's entries where they lie, an inscription at a time, without making a value of each.
//
// Most entries name their castle (see entry.stet). But if a leaf on a large tablet has named it
// already, the entry is a reference, which is shorter and needs no sorting:
//
//     date (4 digits) | tab | number (2) | holder or nothing | newline
//
// The number is that of the latest entry that named the castle, counting only such entries, from 0.
//
// The search for `who` is in sheet/search.stet, and the printing for `realm` in sheet/listing.stet.
import time
import ./day { Day }
import ./lines { Ends, Prefix }
import ./marks { date_width }
import ./meaning {
  Fact, Noted, Progress, has_names_in_utf8, is_readable, is_readable_line, is_well_formed,
}
import ./tablet { number_width }

part sheet/search, sheet/listing, proofs/sheet, proofs/current

// An inscription has a good checksum, but its text isn't a whole number of entries.
pub data Malformed {}

// A part of a sheet's text.
pub data Span { at: u16, end: u16 }

pub inline fn Span.size(self) -> Int { Int(@end) - @at }

pub const reference_width = 2

// An entry that names its castle, with its fields in the sheet's text. A forfeit has an empty
// target.
pub data Row { prefix: Prefix, day: Day, castle: Span, target: Span, number: u16 }

data Reference { day: Day, target: Span, number: u16 }

type Carving = names(Row) | refers(Reference)

// The day of a row that's after the one that's asked about.
const not_yet: Day = 0

// A Span can't reach any further.
const longest_text = 1 << 16

// One sheet is used for node after node, to save allocating.
pub type Sheet {
  pub readonly text: List<u8> = [],  // the entries, and then padding
  size: Size = 0,
  pub readonly is_leaf: Bool = true,
  ends: Ends = Ends(),
  rows: List<Row> = [],  // by number, each brought up to the day that's asked about
}
  claim @size <= longest_text and (@size == 0 or @size + lines.padding <= @text.size)
  claim are_rows(@rows, @text[..@size])

pub fn Sheet.new() -> Sheet { Sheet {} }

pub fn Sheet.start_node(edit self, is_leaf: Bool) {
  claim @is_leaf == is_leaf and @rows.is_empty() and @size == 0

  @is_leaf = is_leaf
  @size = 0
  @rows.clear()
}

pub inline fn Sheet.bytes(self, span: Span) -> [u8] { @text[span.at..span.end] }

pub fn Sheet.entries(self) -> [u8] { @text[..@size] }

// How many of the entries that were added have named their castle.
pub fn Sheet.named(self) -> Size { @rows.size }

// Appends an inscription's entries to the text, and returns where they start.
fn Sheet.append(edit self, entries: [u8]) -> Size {
  claim never panics
  claim @is_leaf == old @is_leaf and @rows == old @rows
  claim if succeeds {
    result == old @size
      and @size == result + entries.size
      and @text[..@size] == (old @text)[..result] + entries
      and @has_appended(result, meaning.lines_of(entries))
  }

  if entries.last() is some(last) and last != '\n' { fail Malformed {} }
  if entries.size > longest_text - @size { fail Malformed {} }

  start = @size
  spec before = @text[..@size]
  @ends.find(entries, start)
  @size += entries.size
  @text.grow_to(@size + lines.padding, 0)
  @text[start..@size].copy_from(entries)
  proof splits(before, entries, @ends.all())
  start
}

// A reference starts with four digits, a tab and two more digits.
const reference_mask: u64 = 0x80_80_ff_80808080
const reference_bits: u64 = 0x80_80_09_80808080

// Checks and reads the entry from `at` to a newline, given how many entries before it have named
// their castle. Its names are left to `check_names`.
inline fn entry_at(text: [u8], at: Size, newline: u16, is_leaf: Bool, named: Size) -> Carving {
  proved require at <= newline and newline + lines.padding < text.size and text[newline] == '\n'
  claim never panics
  claim if succeeds { is_read_as(result, text[..newline], at, is_leaf, named) }
  claim if succeeds { is_well_formed(text[at..newline], is_leaf) }

  end = Int(newline)
  head = text.load_le64(at)
  carved = u32.wrap(head)
  if carved > day.last { fail Malformed {} }

  castle_at = at + date_width
  if is_leaf and head & reference_mask == reference_bits {
    number = u16(((head >> 40) & 0x7f) | ((head >> 41) & 0x3f80))
    if number >= named { fail Malformed {} }

    target = Span { at: u16(castle_at + 1 + reference_width), end: newline }
    return :refers(Reference { day: carved, target, number })
  }

  if not day.is_day(carved) { fail Malformed {} }
  tab = lines.find_tab(text, castle_at, end)
  is_whole = if is_leaf { tab > castle_at } else { is_tablet_number(text, tab + 1) }
  if tab == end or not is_whole { fail Malformed {} }

  :names(Row {
    prefix: lines.prefix(text, castle_at, tab - castle_at),
    day: carved,
    castle: Span { at: u16(castle_at), end: u16(tab) },
    target: Span { at: u16(tab + 1), end: newline },
    number: u16.of(named) else fail Malformed {},
  })
}

inline fn is_tablet_number(text: [u8], at: Size) -> Bool {
  proved require at + 8 <= text.size
  claim never panics
  claim result == every k in at..at + number_width { text[k] >= 128 }

  text.load_le64(at) & 0x80_8080_8080 == 0x80_8080_8080
}

// Checks that the entries that were just appended at `start` have names in UTF-8.
inline fn Sheet.check_names(self, start: Size, namings: Size, texts: ProofOnly<List<List<u8>>>) {
  proved require @has_appended(start, texts)
  proved require every line in texts { is_well_formed(line, @is_leaf) }
  proved require namings == namings_in(texts, @is_leaf)
  claim never panics
  claim if succeeds {
    every line in texts {
      has_names_in_utf8(meaning.entry_in(line, @is_leaf), @is_leaf)
    }
  }

  // Usually the digits account for every byte that isn't ASCII, so the names are surely UTF-8.
  count = @ends.all().size
  numbers = if @is_leaf { (count - namings) * reference_width } else { count * number_width }
  proof only_digits_are_high(texts, @is_leaf)
  if @ends.high_bytes != count * date_width + numbers { @check_each_name(start, texts) }
}

fn Sheet.check_each_name(self, start: Size, texts: ProofOnly<List<List<u8>>>) {
  proved require @has_appended(start, texts)
  claim never panics
  claim if succeeds {
    every line in texts {
      has_names_in_utf8(meaning.entry_in(line, @is_leaf), @is_leaf)
    }
  }

  var at = start
  for line, newline in @ends.all() {
    invariant at == lines.line_start(@ends.all(), line, start)
    invariant every done in texts[..line] {
      has_names_in_utf8(meaning.entry_in(done, @is_leaf), @is_leaf)
    }

    is_utf8 = match entry_at(@text, at, newline, @is_leaf, u16.max_value()) {
      :names(row) => @is_text(row.castle) and (not @is_leaf or @is_text(row.target))
      :refers(reference) => @is_text(reference.target)
    }

    if not is_utf8 { fail Malformed {} }
    at = Int(newline) + 1
  }
}

inline fn Sheet.is_text(self, span: Span) -> Bool { @bytes(span).utf8() is not none }

pub spec fn Sheet.facts(self) -> [Fact] { facts_of(@rows, @text[..@size]) }

// Adds the node's next inscription to the sheet.
pub simd fn Sheet.add(edit self, entries: [u8], until: Day) {
  claim never panics
  claim @is_leaf == old @is_leaf
  claim if succeeds { is_readable(entries, @is_leaf) }
  claim if succeeds {
    @facts() == meaning.brought_up(old @facts(), meaning.entries_in(entries, @is_leaf), until)
  }

  spec before = @text[..@size]
  start = @append(entries)
  proof rows_stay(@rows, before, entries)
  var rows = @rows.take()
  spec texts = meaning.lines_of(entries)
  if @is_leaf {
    @add_lines(true, start, until, edit rows, proof_only(texts))
  } else {
    @add_lines(false, start, until, edit rows, proof_only(texts))
  }

  @rows = rows
}

inline fn Sheet.add_lines(
  self,
  is_leaf: Bool,
  start: Size,
  until: Day,
  edit rows: List<Row>,
  texts: ProofOnly<List<List<u8>>>,
) {
  proved require is_leaf == @is_leaf
    and @has_appended(start, texts)
    and are_rows(rows, @text[..@size])
  claim never panics
  claim if succeeds { are_rows(rows, @text[..@size]) }
  claim if succeeds {
    every line in texts { is_readable_line(line, is_leaf) }
  }

  claim if succeeds {
    facts_of(rows, @text[..@size]) == meaning.brought_up(
      facts_of(old rows, @text[..@size]),
      texts.map(line => meaning.entry_in(line, is_leaf)),
      until,
    )
  }

  spec (all, earlier) =
    (texts.map(line => meaning.entry_in(line, is_leaf)), facts_of(rows, @text[..@size]))
  var at = start
  named_before = rows.size
  for line, newline in @ends.all() {
    invariant at == lines.line_start(@ends.all(), line, start)
    invariant rows.size == named_before + namings_in(texts[..line], is_leaf)
    invariant every done in texts[..line] { is_well_formed(done, is_leaf) }
    invariant are_rows(rows, @text[..@size])
    invariant facts_of(rows, @text[..@size]) == meaning.brought_up(earlier, all[..line], until)

    spec before = facts_of(rows, @text[..@size])
    prove all[..line + 1][..line] == all[..line]
    prove @text[at..newline] == texts[line]
    entry = entry_at(@text, at, newline, is_leaf, rows.size)
    prove stands_for(entry, @text[..@size], all[line])
    match entry {
      :names(row) => rows.push(Row { ..row, day: if row.day <= until { row.day } else { not_yet } })
      :refers(reference) => if reference.day <= until {
        edit row = rows[reference.number]
        (row.day, row.target) = (reference.day, reference.target)
      }
    }

    prove facts_of(rows, @text[..@size]) == meaning.bring_up(before, all[line], until)
    at = Int(newline) + 1
  }

  @check_names(start, rows.size - named_before, texts)
}

// To prove that the sort can't panic, this has to answer even for rows that aren't on the sheet.
inline fn Sheet.is_before(self, one: Row, other: Row) -> Bool {
  claim never panics
  claim if is_row(one, @text[..@size]) and is_row(other, @text[..@size]) {
    result == @name(one).less(@name(other))
  }

  proof if is_row(one, @text[..@size]) and is_row(other, @text[..@size]) {
    lines.prefixes_sort(one.prefix, @name(one), other.prefix, @name(other))
  }

  if one.prefix != other.prefix { return one.prefix.is_before(other.prefix) }
  @text.slice(one.castle.at, one.castle.end) is some(name)
    and @text.slice(other.castle.at, other.castle.end) is some(other_name)
    and name.less(other_name)
}

pub spec fn Sheet.name(self, row: Row) -> [u8] { row.castle.of(@text[..@size]) }

pub spec fn Sheet.facts_in(self, rows: [Row]) -> [Fact] { facts_of(rows, @text[..@size]) }

pub spec fn Sheet.has_row(self, row: Row) -> Bool { @rows.get(row.number) == row }

pub spec fn Sheet.is_held(self, number: Int) -> Bool {
  meaning.stands(@facts(), number) and @facts()[number].target.size > 0
}

pub spec fn Sheet.is_in_order(self, rows: [Row]) -> Bool {
  every j in 0..rows.size {
    every i in 0..j { @name(rows[i]).less(@name(rows[j])) }
  }
}

// The entries that are in force: one for each castle, in order, and no forfeits.
pub fn Sheet.current(self) -> List<Row> {
  claim never panics
  claim @is_in_order(result) and result.size <= 2 * @rows.size
  claim every row in result { @has_row(row) and @is_held(row.number) }
  claim every number in 0..@rows.size {
    if @is_held(number) { result.has(@rows[number]) }
  }

  // A node begins with the entries that were copied to it, and those are in order already.
  rows = @rows[..]
  copied = @count_in_order()
  later = @latest_from(copied)
  var current = List<Row>(), next: Size = 0
  current.reserve(copied + later.size)
  for place, added in later {
    while next < copied and @is_before(rows[next], added) {
      invariant @is_merged(current, copied, next, later, place)

      proof @merges_copy(current, copied, next, later, place)
      if rows[next].target.size() > 0 { current.push(rows[next]) }
      next += 1
    }

    proof @merges_added(current, copied, next, later, place)
    if next < copied and not @is_before(added, rows[next]) { next += 1 }
    if added.target.size() > 0 { current.push(added) }
  }

  for number in next..copied {
    invariant @is_merged(current, copied, number, later, later.size)

    proof @merges_copy(current, copied, number, later, later.size)
    if rows[number].target.size() > 0 { current.push(rows[number]) }
  }

  current
}

// How many of the first rows have come about, and are in order of castle.
inline fn Sheet.count_in_order(self) -> Size {
  claim never panics
  claim @starts_in_order(result)

  rows = @rows[..]
  var count = 0
  while count < rows.size
      and rows[count].day != not_yet
      and (count == 0 or @is_before(rows[count - 1], rows[count])) {
    count += 1
  }

  count
}

// The last row for each castle, among those from `first` on, in order of castle.
fn Sheet.latest_from(self, first: Size) -> List<Row> {
  proved require first <= @rows.size
  claim never panics
  claim @are_latest(result, first) and result.size <= @rows.size

  var order = List<Row>(), kept = 0
  order.reserve(@rows.size - first)
  for done, row in @rows[first..] {
    invariant order.size <= done and @are_all_from(order, first, first + done)
    invariant every j in 0..order.size {
      every i in 0..j { order[i].number < order[j].number }
    }

    if row.day != not_yet { order.push(row) }
  }

  prove every row in order { is_row(row, @text[..@size]) }
  prove every a in order {
    every b in order { @is_before(a, b) == @name(a).less(@name(b)) }
  }

  order.sort_with((one, other) => @is_before(one, other))
  spec sorted = order
  prove every row in sorted { is_row(row, @text[..@size]) }
  prove every j in 0..sorted.size {
    every i in 0..j { not @is_before(sorted[j], sorted[i]) }
  }

  prove @are_all_from(sorted, first, @rows.size)
  prove @is_stably_sorted(sorted)
  for i in 0..order.size {
    invariant @are_last_of_runs(order[..kept], sorted, i)

    order[kept] = order[i]
    kept += Int(i + 1 == order.size or @is_before(order[i], order[i + 1]))
  }

  order.truncate(kept)
  proof @last_of_runs_are_latest(order, sorted, first)
  order
}

// Every entry that was added, whatever its date, in the order they were carved. A reference is
// given its castle.
pub simd fn Sheet.all(self) -> List<Row> {
  var all = List<Row>(), at: Size = 0, named: Size = 0
  while @text[at..@size].find('\n') is some(size) {
    entry = entry_at(@text, at, u16(at + size), @is_leaf, named) catch Malformed {} {
      panic("entries are checked when they're added")
    }

    match entry {
      :names(row) => {
        all.push(row)
        named += 1
      }
      :refers(to) => all.push(Row { ..@rows[to.number], day: to.day, target: to.target })
    }

    at += size + 1
  }

  all
}

// Passes `handle` the rows of one castle at a time, in the order that they had.
pub fn Sheet.each_castle<E>(self, take rows: List<Row>, handle: fn([Row]) fails E) {
  rows.sort_with((one, other) => @is_before(one, other))
  for run in rows.chunks_by(row => @bytes(row.castle)) { handle(run) }
}
