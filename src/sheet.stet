// Reads a node's entries where they lie, an inscription at a time, without making a value of each.
//
// Most entries name their castle (see entry.stet). But if a leaf on a large tablet has named it
// already, the entry is a reference, which is shorter and needs no sorting:
//
//     date (4 digits) | tab | number (2) | holder or nothing | newline
//
// The number is that of the latest entry that named the castle, counting only such entries, from 0.
import ./day { Day }
import ./lines { Ends, Prefix }
import ./marks { date_width }
import ./tablet { number_width }

// An inscription has a good checksum, but its text isn't a whole number of entries.
pub data Malformed {}

// A part of a sheet's text.
pub data Span { at: u16, size: u16 }

pub const reference_width = 2

// An entry that names its castle, with its fields in the sheet's text. A forfeit has an empty
// target.
pub data Row { prefix: Prefix, day: Day, castle: Span, target: Span, number: u16 }

data Reference { day: Day, target: Span, number: u16 }

type Carving = names(Row) | refers(Reference)

// The day of a row that's after the one that's asked about.
const not_yet: Day = 0

// One sheet is used for node after node, to save allocating.
pub type Sheet {
  pub readonly text: List<u8> = [],  // the entries, and then padding
  size: Size = 0,
  is_leaf: Bool = true,
  ends: Ends = Ends(),
  pub readonly named: Size = 0,  // how many of the node's entries so far have named their castle
  rows: List<Row> = [],          // by number, each brought up to the day that's asked about
}

pub fn Sheet.new() -> Sheet { Sheet {} }

pub fn Sheet.start_node(edit self, is_leaf: Bool) {
  @is_leaf = is_leaf
  @size = 0
  @named = 0
  @rows.clear()
}

pub inline fn Sheet.bytes(self, span: Span) -> [u8] { @text[span.at..Int(span.at) + span.size] }

pub fn Sheet.entries(self) -> [u8] { @text[..@size] }

// Appends an inscription's entries to the text, and returns where they start.
fn Sheet.append(edit self, entries: [u8]) -> Size {
  if entries.last() is some(last) and last != '\n' { fail Malformed {} }

  start = @size
  @size += entries.size
  @text.grow_to(@size + lines.padding, 0)
  @text[start..@size].copy_from(entries)
  @ends.find(@text[start..], entries.size)
  start
}

// Checks each of the entries that were just appended at `start`, and passes it on. Returns how many
// entries have then named their castle.
inline fn each_entry(
  text: [u8],
  start: Size,
  ends: Ends,
  is_leaf: Bool,
  named_so_far: Size,
  handle: fn(Carving),
) -> Size {
  var at = start, named = named_so_far
  for place in ends.all() {
    end = start + place
    head = text.load_le64(at)
    carved = u32.wrap(head)
    if not day.is_day(carved) { fail Malformed {} }

    castle_at = at + date_width
    if is_leaf & (u8.wrap(head >> 32) == '\t') {
      number = u16.wrap(((head >> 40) & 0x7f) | ((head >> 41) & 0x3f80))
      if (head >> 40) & 0x8080 != 0x8080 or number >= named { fail Malformed {} }

      holder_at = castle_at + 1 + reference_width
      target = Span { at: u16(holder_at), size: u16(end - holder_at) }
      handle(:refers(Reference { day: carved, target, number }))
    } else {
      tab = lines.find_tab(text, castle_at, end)
      if tab == end or (not is_leaf and not is_tablet_number(text, tab + 1)) { fail Malformed {} }

      handle(:names(Row {
        prefix: lines.prefix(text, castle_at, tab - castle_at),
        day: carved,
        castle: Span { at: u16(castle_at), size: u16(tab - castle_at) },
        target: Span { at: u16(tab + 1), size: u16(end - tab - 1) },
        number: u16(named),
      }))

      named += 1
    }

    at = end + 1
  }

  // Usually the digits account for every byte that isn't ASCII, so the names are surely UTF-8.
  count = ends.all().size
  references = count - (named - named_so_far)
  numbers = if is_leaf { references * reference_width } else { count * number_width }
  if ends.high_bytes != count * date_width + numbers { check_names(text[start..at], is_leaf) }
  named
}

inline fn is_tablet_number(text: [u8], at: Size) -> Bool {
  text.load_le64(at) & 0x80_8080_8080 == 0x80_8080_8080
}

fn check_names(entries: [u8], is_leaf: Bool) {
  for line in entries.split('\n') {
    fields = line.slice(date_width, line.size) else continue
    names = if not is_leaf {
      fields.cut('\t').0
    } else if fields[0] == '\t' {
      fields[1 + reference_width..]
    } else {
      fields
    }

    if names.utf8() is none { fail Malformed {} }
  }
}

// The search of one node for the latest entry for a castle. In a branch it settles for the nearest
// castle before that one.
pub type Search {
  castle: List<u8>,  // with padding
  size: Size,
  until: Day,
  pub readonly best: Found? = none,
}

pub data Found { prefix: Prefix, day: Day, castle: List<u8>, target: List<u8>, number: u16 }

pub fn Search.new(castle: [u8], until: Day) -> Search {
  Search { castle: lines.padded(castle), size: castle.size, until }
}

// Goes on with a search, through the node's next inscription. The sheet doesn't keep the entries,
// so a lookup touches little memory.
pub simd fn Sheet.search(edit self, entries: [u8], edit search: Search) {
  @size = 0
  start = @append(entries)
  castle = search.castle[..search.size]
  wanted = lines.prefix(search.castle, 0, search.size)
  until = search.until
  var low = if @is_leaf { wanted } else { search.best?.prefix else Prefix { high: 0, low: 0 } }
  var best: Row? = none
  var latest: Reference? = none
  var number = search.best?.number else u16.max_value()
  @named = each_entry(@text, start, @ends, @is_leaf, @named, entry => {
    :names(row) = entry else {
      if entry is :refers(reference) and (reference.number == number) & (reference.day <= until) {
        latest = reference
      }

      return
    }

    if wanted.is_before(row.prefix) | row.prefix.is_before(low) | (row.day > until) { return }

    name = @bytes(row.castle)
    is_better = if @is_leaf {
      name == castle
    } else if best is some(so_far) {
      not castle.less(name) and not name.less(@bytes(so_far.castle))
    } else {
      not castle.less(name) and not (search.best is some(earlier) and name.less(earlier.castle))
    }

    if is_better {
      (best, low, number, latest) = (row, row.prefix, row.number, none)
    }
  })

  if best is some(row) {
    search.best = Found {
      prefix: row.prefix,
      day: row.day,
      castle: @bytes(row.castle),
      target: @bytes(row.target),
      number,
    }
  }

  if latest is some(reference) and edit search.best is some(found) {
    (found.day, found.target) = (reference.day, @bytes(reference.target))
  }
}

// Adds the node's next inscription to the sheet.
pub simd fn Sheet.add(edit self, entries: [u8], until: Day) {
  start = @append(entries)
  var rows = @rows.take()
  @named = each_entry(@text, start, @ends, @is_leaf, @named, entry => match entry {
    :names(row) => rows.push(Row { ..row, day: if row.day <= until { row.day } else { not_yet } })
    :refers(reference) => if reference.day <= until {
      edit row = rows[reference.number]
      (row.day, row.target) = (reference.day, reference.target)
    }
  })

  @rows = rows
}

inline fn Sheet.is_before(self, one: Row, other: Row) -> Bool {
  if one.prefix != other.prefix { return one.prefix.is_before(other.prefix) }
  @bytes(one.castle).less(@bytes(other.castle))
}

// Passes on the entries that are in force: one for each castle, in order, and no forfeits.
pub inline fn Sheet.each_current<E>(self, handle: fn(Row) fails E) {
  // A node begins with the entries that were copied to it, and those are in order already.
  rows = @rows[..]
  var copied = 0
  while copied < rows.size
      and rows[copied].day != not_yet
      and (copied == 0 or @is_before(rows[copied - 1], rows[copied])) {
    copied += 1
  }

  var next = 0
  for index in @latest_from(copied) {
    added = rows[index]
    while next < copied and @is_before(rows[next], added) {
      if rows[next].target.size > 0 { handle(rows[next]) }
      next += 1
    }

    if next < copied and not @is_before(added, rows[next]) { next += 1 }
    if added.target.size > 0 { handle(added) }
  }

  for row in rows[next..copied] {
    if row.target.size > 0 { handle(row) }
  }
}

// The last row for each castle, among those from `first` on, in order of castle.
fn Sheet.latest_from(self, first: Size) -> List<u16> {
  var order = List.filled_by(@rows.size - first, i => u16(first + i)), kept = 0
  order.retain(index => @rows[index].day != not_yet)
  order.sort_with((one, other) => @is_before(@rows[one], @rows[other]))
  for i in 0..order.size {
    order[kept] = order[i]
    kept += Int(i + 1 == order.size or @is_before(@rows[order[i]], @rows[order[i + 1]]))
  }

  order.truncate(kept)
  order
}

// Appends a line for each castle that's held: the castle, its holder and since when.
pub simd fn Sheet.list(self, edit listing: List<u8>) {
  var at = listing.size
  listing.grow_by(@size + @rows.size * day.line_size + lines.padding, 0)
  edit out = listing[..]
  @each_current(row => {
    lines.copy_field(edit out, at, @text, row.castle.at, Int(row.castle.size) + 1)
    at += Int(row.castle.size) + 1
    lines.copy_field(edit out, at, @text, row.target.at, row.target.size)
    at += row.target.size
    out[at] = '\t'
    day.print(row.day, edit out[at + 1..at + 2 + day.line_size])
    at += 1 + day.line_size
  })

  listing.truncate(at)
}
