// Reads a node's entries where they lie, an inscription at a time, without making a value of each.
//
// Most entries name their castle (see entry.stet). But if a leaf on a large tablet has named it
// already, the entry is a reference, which is shorter and needs no sorting:
//
//     date (4 digits) | tab | number (2) | holder or nothing | newline
//
// The number is that of the latest entry that named the castle, counting only such entries, from 0.
import ./day { Day }
import ./lines { Ends, Prefix }
import ./marks { date_width }
import ./tablet { number_width }

// An inscription has a good checksum, but its text isn't a whole number of entries.
pub data Malformed {}

// A part of a sheet's text.
pub data Span { at: u16, end: u16 }

pub inline fn Span.size(self) -> Int { Int(@end) - @at }

pub const reference_width = 2

// An entry that names its castle, with its fields in the sheet's text. A forfeit has an empty
// target.
pub data Row { prefix: Prefix, day: Day, castle: Span, target: Span, number: u16 }

data Reference { day: Day, target: Span, number: u16 }

type Carving = names(Row) | refers(Reference)

// The day of a row that's after the one that's asked about.
const not_yet: Day = 0

// One sheet is used for node after node, to save allocating.
pub type Sheet {
  pub readonly text: List<u8> = [],  // the entries, and then padding
  size: Size = 0,
  is_leaf: Bool = true,
  ends: Ends = Ends(),
  pub readonly named: Size = 0,  // how many of the node's entries so far have named their castle
  rows: List<Row> = [],          // by number, each brought up to the day that's asked about
}

pub fn Sheet.new() -> Sheet { Sheet {} }

pub fn Sheet.start_node(edit self, is_leaf: Bool) {
  @is_leaf = is_leaf
  @size = 0
  @named = 0
  @rows.clear()
}

pub inline fn Sheet.bytes(self, span: Span) -> [u8] { @text[span.at..span.end] }

pub fn Sheet.entries(self) -> [u8] { @text[..@size] }

// Appends an inscription's entries to the text, and returns where they start.
fn Sheet.append(edit self, entries: [u8]) -> Size {
  if entries.last() is some(last) and last != '\n' { fail Malformed {} }

  start = @size
  @ends.find(entries, start)
  @size += entries.size
  @text.grow_to(@size + lines.padding, 0)
  @text[start..@size].copy_from(entries)
  start
}

// A reference starts with four digits, a tab and two more digits.
const reference_mask: u64 = 0x80_80_ff_80808080
const reference_bits: u64 = 0x80_80_09_80808080

// Checks each of the entries that were just appended at `start`, and passes it on. Returns how many
// entries have then named their castle.
inline fn Sheet.each_entry(self, start: Size, handle: fn(Carving)) -> Size {
  // Each of these gets a loop of its own, which doesn't have to ask.
  if @is_leaf {
    each_entry(@text, start, @ends, true, @named, handle)
  } else {
    each_entry(@text, start, @ends, false, @named, handle)
  }
}

inline fn each_entry(
  text: [u8],
  start: Size,
  ends: Ends,
  is_leaf: Bool,
  named_so_far: Size,
  handle: fn(Carving),
) -> Size {
  var at = start, named = named_so_far
  for place in ends.all() {
    end = Int(place)
    head = text.load_le64(at)
    carved = u32.wrap(head)
    if carved > day.last { fail Malformed {} }

    castle_at = at + date_width
    if is_leaf and head & reference_mask == reference_bits {
      number = u16(((head >> 40) & 0x7f) | ((head >> 41) & 0x3f80))
      if number >= named { fail Malformed {} }

      target = Span { at: u16(castle_at + 1 + reference_width), end: place }
      handle(:refers(Reference { day: carved, target, number }))
    } else {
      if not day.is_day(carved) { fail Malformed {} }
      tab = lines.find_tab(text, castle_at, end)
      is_whole = if is_leaf { tab > castle_at } else { is_tablet_number(text, tab + 1) }
      if tab == end or not is_whole { fail Malformed {} }

      handle(:names(Row {
        prefix: lines.prefix(text, castle_at, tab - castle_at),
        day: carved,
        castle: Span { at: u16(castle_at), end: u16(tab) },
        target: Span { at: u16(tab + 1), end: place },
        number: u16(named),
      }))

      named += 1
    }

    at = end + 1
  }

  // Usually the digits account for every byte that isn't ASCII, so the names are surely UTF-8.
  count = ends.all().size
  references = count - (named - named_so_far)
  numbers = if is_leaf { references * reference_width } else { count * number_width }
  if ends.high_bytes != count * date_width + numbers { check_names(text[start..at], is_leaf) }
  named
}

inline fn is_tablet_number(text: [u8], at: Size) -> Bool {
  text.load_le64(at) & 0x80_8080_8080 == 0x80_8080_8080
}

fn check_names(entries: [u8], is_leaf: Bool) {
  for line in entries.split('\n') {
    fields = line.slice(date_width, line.size) else continue
    names = if not is_leaf {
      fields.cut('\t').0
    } else if fields[0] == '\t' {
      fields[1 + reference_width..]
    } else {
      fields
    }

    if names.utf8() is none { fail Malformed {} }
  }
}

// The search of one node for the latest entry for a castle. In a branch it settles for the nearest
// castle before that one.
pub type Search {
  castle: List<u8>,  // with padding
  size: Size,
  until: Day,
  pub readonly best: Found? = none,
}

pub data Found { prefix: Prefix, day: Day, castle: List<u8>, target: List<u8>, number: u16 }

pub fn Search.new(castle: [u8], until: Day) -> Search {
  Search { castle: lines.padded(castle), size: castle.size, until }
}

// Goes on with a search, through the node's next inscription. The sheet doesn't keep the entries,
// so a lookup touches little memory.
pub simd fn Sheet.search(edit self, entries: [u8], edit search: Search) {
  @size = 0
  start = @append(entries)
  castle = search.castle[..search.size]
  wanted = lines.prefix(search.castle, 0, search.size)
  until = search.until
  var low = if @is_leaf { wanted } else { search.best?.prefix else Prefix { high: 0, low: 0 } }
  var best: Row? = none
  var latest: Reference? = none
  var number = search.best?.number else u16.max_value()
  @named = @each_entry(start, entry => {
    :names(row) = entry else {
      if entry is :refers(reference) and (reference.number == number) & (reference.day <= until) {
        latest = reference
      }

      return
    }

    if wanted.is_before(row.prefix) | row.prefix.is_before(low) | (row.day > until) { return }

    name = @bytes(row.castle)
    is_better = if @is_leaf {
      name == castle
    } else if best is some(so_far) {
      not castle.less(name) and not name.less(@bytes(so_far.castle))
    } else {
      not castle.less(name) and not (search.best is some(earlier) and name.less(earlier.castle))
    }

    if is_better {
      (best, low, number, latest) = (row, row.prefix, row.number, none)
    }
  })

  if best is some(row) {
    search.best = Found {
      prefix: row.prefix,
      day: row.day,
      castle: @bytes(row.castle),
      target: @bytes(row.target),
      number,
    }
  }

  if latest is some(reference) and edit search.best is some(found) {
    (found.day, found.target) = (reference.day, @bytes(reference.target))
  }
}

// Adds the node's next inscription to the sheet.
pub simd fn Sheet.add(edit self, entries: [u8], until: Day) {
  start = @append(entries)
  var rows = @rows.take()
  @named = @each_entry(start, entry => match entry {
    :names(row) => rows.push(Row { ..row, day: if row.day <= until { row.day } else { not_yet } })
    :refers(reference) => if reference.day <= until {
      edit row = rows[reference.number]
      (row.day, row.target) = (reference.day, reference.target)
    }
  })

  @rows = rows
}

inline fn Sheet.is_before(self, one: Row, other: Row) -> Bool {
  if one.prefix != other.prefix { return one.prefix.is_before(other.prefix) }
  @bytes(one.castle).less(@bytes(other.castle))
}

// Passes on the entries that are in force: one for each castle, in order, and no forfeits.
pub inline fn Sheet.each_current<E>(self, handle: fn(Row) fails E) {
  // A node begins with the entries that were copied to it, and those are in order already.
  rows = @rows[..]
  var copied = 0
  while copied < rows.size
      and rows[copied].day != not_yet
      and (copied == 0 or @is_before(rows[copied - 1], rows[copied])) {
    copied += 1
  }

  var next = 0
  for added in @latest_from(copied) {
    while next < copied and @is_before(rows[next], added) {
      if rows[next].target.size() > 0 { handle(rows[next]) }
      next += 1
    }

    if next < copied and not @is_before(added, rows[next]) { next += 1 }
    if added.target.size() > 0 { handle(added) }
  }

  for row in rows[next..copied] {
    if row.target.size() > 0 { handle(row) }
  }
}

// The last row for each castle, among those from `first` on, in order of castle.
fn Sheet.latest_from(self, first: Size) -> List<Row> {
  var order = List<Row>(), kept = 0
  order.reserve(@rows.size - first)
  for row in @rows[first..] {
    if row.day != not_yet { order.push(row) }
  }

  order.sort_with((one, other) => @is_before(one, other))
  for i in 0..order.size {
    order[kept] = order[i]
    kept += Int(i + 1 == order.size or @is_before(order[i], order[i + 1]))
  }

  order.truncate(kept)
  order
}

// A line for each castle that's held: the castle, its holder and since when.
pub type Listing {
  bytes: List<u8> = [],  // the lines, and then room for more
  size: Size = 0,
}

pub fn Listing.new() -> Listing { Listing {} }

// Memory that's asked for all at once comes in huge pages, which are much quicker to touch.
pub fn Listing.expect_more(edit self, size: Size) { @bytes.reserve(size) }

pub simd fn Listing.add(edit self, sheet: Sheet) {
  var at = @size
  @bytes.grow_to(at + sheet.size + sheet.rows.size * day.line_size + lines.padding, 0)
  edit out = @bytes[..]
  text = sheet.text[..]
  sheet.each_current(row => at += print(row, text, edit out[at..]))
  @size = at
}

// Returns the size of the line. It may overwrite some bytes after that.
inline fn print(row: Row, text: [u8], edit out: [u8]) -> Int {
  (castle_at, holder_at) = (Int(row.castle.at), Int(row.target.at))
  (castle_size, holder_size) = (row.castle.size() + 1, row.target.size())  // with the tab
  date_at = castle_size + holder_size + 1
  if 0 <= castle_size <= 32 and 0 <= holder_size <= 32 {
    edit line = out[..lines.padding]
    line[..32].copy_from(text[castle_at..castle_at + 32])
    line[castle_size..castle_size + 32].copy_from(text[holder_at..holder_at + 32])
  } else {
    out[..castle_size].copy_from(text[castle_at..castle_at + castle_size])
    out[castle_size..date_at - 1].copy_from(text[holder_at..holder_at + holder_size])
  }

  out[date_at - 1] = '\t'
  day.print(row.day, edit out[date_at..date_at + day.line_size + 1])
  date_at + day.line_size
}

pub fn Listing.into_bytes(take self) -> List<u8> {
  @bytes.truncate(@size)
  @bytes
}
