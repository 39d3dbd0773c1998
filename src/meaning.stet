// What a node's entries mean, said slowly and plainly. Nothing here runs. The fast code that writes
// and reads entries has claims in these terms, and shares no code with them.
import ./day
import ./marks { date_width }
import ./tablet { number_width }

part proofs/meaning

// From this Day on, the castle has this holder or child. An empty target is a forfeit.
pub spec data Fact { day: Int, castle: List<u8>, target: List<u8> }

// An entry as it's carved. A reference has a number in place of its castle.
pub spec data Noted { day: Int, castle: List<u8>, target: List<u8>, refers_to: Int? }

// The lines of a text that ends in a newline, without their newlines.
pub spec fn lines_of(text: [u8]) -> [List<u8>] {
  decreases text.size

  if text.size == 0 { return [] }
  start = if text[..text.size - 1].find_last('\n') is some(end) { end + 1 } else { 0 }
  lines_of(text[..start]) + [text[start..text.size - 1]]
}

pub spec fn entry_in(line: [u8], is_leaf: Bool) -> Noted {
  if line.size < date_width {
    return Noted { day: 0, castle: [], target: [], refers_to: none }
  }

  (carved, fields) = (line.load_le32(0), line[date_width..])
  if is_leaf and fields.size >= 3 and fields[0] == '\t' {
    return Noted {
      day: carved,
      castle: [],
      target: fields[3..],
      refers_to: marks.value_of(fields[1..3]),
    }
  }

  tab = fields.find_or_end('\t')
  Noted {
    day: carved,
    castle: fields[..tab],
    target: fields[min(tab + 1, fields.size)..],
    refers_to: none,
  }
}

pub spec fn entries_in(text: [u8], is_leaf: Bool) -> [Noted] {
  lines_of(text).map(line => entry_in(line, is_leaf))
}

// It has a real date, and digits wherever it has a number.
pub spec fn is_well_formed(line: [u8], is_leaf: Bool) -> Bool {
  if line.size <= date_width or not day.is_day(line.load_le32(0)) { return false }
  (fields, entry) = (line[date_width..], entry_in(line, is_leaf))
  if entry.refers_to is not none { return fields[1] >= 128 and fields[2] >= 128 }
  if not fields.has('\t') { return false }
  if is_leaf { return entry.castle.size > 0 }
  entry.target.size >= number_width and every mark in entry.target[..number_width] { mark >= 128 }
}

pub spec fn has_names_in_utf8(entry: Noted, is_leaf: Bool) -> Bool {
  is_utf8(entry.castle) and (not is_leaf or is_utf8(entry.target))
}

pub spec fn is_readable_line(line: [u8], is_leaf: Bool) -> Bool {
  is_well_formed(line, is_leaf) and has_names_in_utf8(entry_in(line, is_leaf), is_leaf)
}

pub spec fn is_readable(text: [u8], is_leaf: Bool) -> Bool {
  every line in lines_of(text) { is_readable_line(line, is_leaf) }
}
