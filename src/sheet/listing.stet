// Prints the entries that are in force on each leaf, as the lines of `realm`.
part of sheet

// A line for each castle that's held: the castle, its holder and since when.
pub type Listing {
  bytes: List<u8> = [],  // the lines, and then room for more
  size: Size = 0,
}
  claim @size <= @bytes.size

pub fn Listing.new() -> Listing { Listing {} }

pub spec fn Listing.lines(self) -> [u8] { @bytes[..@size] }

// Memory that's asked for all at once comes in huge pages, which are much quicker to touch.
pub fn Listing.expect_more(edit self, size: Size) {
  claim @lines() == old @lines()

  @bytes.reserve(size)
}

pub spec fn Sheet.listed(self, rows: [Row]) -> [u8] {
  rows.flat_map(row => meaning.listed(row.fact(@text[..@size])))
}

pub simd fn Listing.add(edit self, sheet: Sheet) {
  claim never panics
  claim @lines() == old @lines() + sheet.listed(sheet.current())

  current = sheet.current()
  proof sheet.facts_match()
  prove every row in current {
    is_row(row, sheet.text[..sheet.size]) and day.is_day(row.day)
  }

  prove every row in current { 0 <= row.line_size() <= 1 << 18 }
  var at = @size
  @bytes.grow_to(at + current.sum(row => row.line_size()) + lines.padding, 0)
  edit out = @bytes[..]
  for place, row in current {
    invariant at == @size + current[..place].sum(done => done.line_size())

    prove current[place + 1..].sum(left => left.line_size()) >= 0
    print(row, sheet.text, edit out[at..], proof_only(sheet.size))
    at += row.line_size()
  }

  @size = at
}

inline fn Row.line_size(self) -> Int { @castle.size() + 1 + @target.size() + 1 + day.line_size }

// It may overwrite some bytes after the line.
inline fn print(row: Row, text: [u8], edit out: [u8], size: ProofOnly<Size>) {
  proved require size + lines.padding <= text.size and row.line_size() + lines.padding <= out.size
  proved require is_row(row, text[..size]) and day.is_day(row.day)
  claim never panics
  claim out[..row.line_size()] == meaning.listed(row.fact(text[..size]))

  (castle_at, holder_at) = (Int(row.castle.at), Int(row.target.at))
  (castle_size, holder_size) = (row.castle.size() + 1, row.target.size())  // with the tab
  date_at = castle_size + holder_size + 1
  if 0 <= castle_size <= 32 and 0 <= holder_size <= 32 {
    edit line = out[..lines.padding]
    line[..32].copy_from(text[castle_at..castle_at + 32])
    line[castle_size..castle_size + 32].copy_from(text[holder_at..holder_at + 32])
  } else {
    out[..castle_size].copy_from(text[castle_at..castle_at + castle_size])
    out[castle_size..date_at - 1].copy_from(text[holder_at..holder_at + holder_size])
  }

  out[date_at - 1] = '\t'
  day.print(row.day, edit out[date_at..date_at + day.line_size + 1])
}

pub fn Listing.into_bytes(take self) -> List<u8> {
  claim result == old @lines()

  @bytes.truncate(@size)
  @bytes
}
