// Parses the usual line of a load with vector code, and without copying it.
//
// It only accepts lines that event.parse_line would, and gives the same fields. Any other line,
// whether it's a mistake or just has long names, is left to that.
import masks
import time { Date }
import ./castles { Key, short_holder, short_name }
import ./day { Day }
import ./event
import ./lines
import ./meaning { Fact }

part proofs/quick

pub type CastleSize = u8 where it <= short_name
pub type HolderSize = u8 where it <= short_holder

pub data Line {
  castle: Key = Key { first: 0, second: 0, third: 0 },
  day: Day = 0,
  holder_at: u16 = 0,
  castle_size: CastleSize = 0,  // 0 if the line wasn't accepted
  holder_size: HolderSize = 0,  // 0 for a forfeit
  hash: u32 = 0,                // of the castle, filled in later
}

// The event that a line of this text stands for.
pub spec fn Line.fact(self, text: [u8]) -> Fact {
  holder = text.slice(@holder_at, Int(@holder_at) + @holder_size) else []
  Fact { day: @day, castle: @castle.bytes()[..@castle_size], target: holder }
}

const date_size = "1066-10-14".size
const grant = "\tgrant\t".bytes.load_le64_padded()
const forfeit = "forfeit\t".bytes.load_le64_padded()

// Either the line wasn't accepted, or `written` says its event. By `event.is_parsed`, that's then
// just what the plain parser gives.
pub spec fn Line.is_right_for(self, written: [u8], text: [u8]) -> Bool {
  fact = @fact(text)
  @castle_size == 0
    or (day.is_day(@day) and event.says(written, day.date_of(@day), fact.castle, fact.target))
}

// The text of a line, without its LF or CR LF.
pub spec fn line_at(text: [u8], ends: [u16], index: Int) -> [u8] {
  newline = ends.get(index) else return []
  line = text.slice(lines.line_start(ends, index, 0), newline) else return []
  if line.last() == '\r' { line[..line.size - 1] } else { line }
}

// Parses the lines that end at `ends`, in a text that has padding after them.
pub simd fn parse(text: [u8], ends: [u16], edit parsed: [Line]) {
  require parsed.size == ends.size
  claim every index in 0..ends.size { parsed[index].is_right_for(line_at(text, ends, index), text) }

  // Most lines have the date of the one before, so it's remembered. Day 0 stands for a bad one.
  var start: Size = 0, year_and_month: u64 = 0, day_of_month: u16 = 0, line_day: Day = 0
  spec var day_text = text[..0]
  for index, newline in ends {
    invariant start == lines.line_start(ends, index, 0)
    invariant every done in 0..index { parsed[done].is_right_for(line_at(text, ends, done), text) }
    invariant line_day == 0
      or (is_dated(day_text, line_day)
        and day_text.load_le64(0) == year_and_month
        and day_text.load_le16(8) == day_of_month)

    line = text[start..start + lines.padding]
    if (line.load_le64(0) != year_and_month) | (line.load_le16(8) != day_of_month) {
      (year_and_month, day_of_month) = (line.load_le64(0), line.load_le16(8))
      line_day = if Date.parse(line[..date_size]) is some(date) { day.of(date) } else { 0 }
      spec day_text = line[..date_size]
    }

    proof if line_day != 0 { same_date(line, day_text) }

    var size = newline - start
    if size > 0 and text[newline - 1] == '\r' { size -= 1 }
    parsed[index] = parse_fields(line, size, start, line_day)
    proof moves_into_text(parsed[index], text, ends, index, size)
    start = Int(newline) + 1
  }
}

// `line` runs on past its `size`. Nobody can predict a forfeit, so this doesn't branch on the verb.
inline fn parse_fields(line: [u8], size: Int, start: Size, line_day: Day) -> Line {
  require line.size == lines.padding
  proved require line_day == 0 or is_dated(line[..date_size], line_day)
  claim result.castle_size == 0 or is_parsed_from(result, line, size, start)

  is_grant = line.load_le64(date_size) <<% 8 == grant <<% 8
  is_forfeit = (line[date_size] == '\t') & (line.load_le64(date_size + 1) == forfeit)
  names_at = date_size + "\tforfeit\t".size - 2 * Int(is_grant)
  names_size = size - names_at
  if not (is_grant | is_forfeit) or line_day == 0 or not 1 <= names_size < 64 { return Line {} }

  names = line[names_at..names_at + 64]
  last = u64(1) << (names_size - 1)
  inside = last | (last - 1)
  tabs = masks.bitmask_x64(k => names[k] == '\t') & inside
  spaces = masks.bitmask_x64(k => names[k] == ' ') & inside
  controls = masks.bitmask_x64(k => names[k] < ' ') | masks.bitmask_x64(k => names[k] == 0x7f)
  castle_size = min(tabs.trailing_zeros(), names_size)
  holder_size = names_size - castle_size - Int(is_grant)

  // Neither a space nor a tab can be at either end of a name.
  edges = 1 | last | (tabs <<% 1) | (tabs >> 1)
  if (controls & inside != tabs) | (tabs.count_ones() != Int(is_grant)) { return Line {} }
  if (spaces | tabs) & edges != 0 { return Line {} }
  if castle_size > short_name or not 0 <= holder_size <= short_holder { return Line {} }
  high = masks.bitmask_x64(k => names[k] >= 128)
  if high & inside != 0 and names[..names_size].utf8() is none { return Line {} }

  proof checks_names(names, names_size, tabs, spaces, controls, high, is_grant)

  prove event.says(
    line[..size],
    day.date_of(line_day),
    names[..castle_size],
    line[size - holder_size..size],
  )
  Line {
    castle: castles.key(names, 0, castle_size),
    day: line_day,
    holder_at: u16(start + size - holder_size),
    castle_size: u8(castle_size),
    holder_size: u8(holder_size),
  }
}
