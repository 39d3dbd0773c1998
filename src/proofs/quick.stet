part of quick

spec fn is_dated(text: [u8], line_day: Day) -> Bool {
  text.size == date_size and day.is_day(line_day) and text == time.date_text(day.date_of(line_day))
}

proof fn same_date(line: [u8], date: [u8]) {
  require line.size >= date_size, date.size == date_size
  require line.load_le64(0) == date.load_le64(0), line.load_le16(8) == date.load_le16(8)
  claim line[..date_size] == date
}

// `line` is at `start` in its text.
spec fn is_parsed_from(parsed: Line, line: [u8], size: Int, start: Int) -> Bool {
  parsed.holder_size < size <= line.size
    and parsed.holder_at == start + size - parsed.holder_size
    and day.is_day(parsed.day)
    and event.says(
      line[..size],
      day.date_of(parsed.day),
      parsed.castle.bytes()[..parsed.castle_size],
      line[size - parsed.holder_size..size],
    )
}

proof fn moves_into_text(parsed: Line, text: [u8], ends: [u16], index: Int, size: Int) {
  require 0 <= index < ends.size

  spec (start, newline) = (lines.line_start(ends, index, 0), Int(ends[index]))

  require start + lines.padding <= text.size, newline <= start or newline <= text.size
  require size == newline - start - Int(newline > start and text[newline - 1] == '\r')
  require parsed.castle_size == 0
    or is_parsed_from(parsed, text[start..start + lines.padding], size, start)

  claim parsed.castle_size == 0
    or newline > text.size
    or parsed.is_right_for(line_at(text, ends, index), text)
}

spec fn inside_of(size: Int) -> u64 {
  if 1 <= size < 64 { (u64(1) << (size - 1)) | ((u64(1) << (size - 1)) - 1) } else { 0 }
}

proof fn checks_names(
  names: [u8],
  size: Int,
  tabs: u64,
  spaces: u64,
  controls: u64,
  high: u64,
  is_grant: Bool,
) {
  require names.size == 64, 1 <= size < 64
  require every k in 0..64 { has_bit(tabs, k) == (k < size and names[k] == '\t') }
  require every k in 0..64 { has_bit(spaces, k) == (k < size and names[k] == ' ') }
  require every k in 0..64 { has_bit(controls, k) == (names[k] < ' ' or names[k] == 0x7f) }
  require every k in 0..64 { has_bit(high, k) == (names[k] >= 128) }
  require controls & inside_of(size) == tabs, tabs.count_ones() == Int(is_grant)
  require (spaces | tabs) & (1 | (u64(1) << (size - 1)) | (tabs <<% 1) | (tabs >> 1)) == 0
  require high & inside_of(size) == 0 or is_utf8(names[..size])

  spec tab = min(tabs.trailing_zeros(), size)
  claim event.is_a_name(names[..tab])
  claim if is_grant {
    tab + 1 < size
      and event.is_a_name(names[tab + 1..size])
      and names[..size] == names[..tab] + "\t" + names[tab + 1..size]
  } else {
    tab == size
  }

  prove every k in 0..64 { has_bit(inside_of(size), k) == (k < size) }
  prove every k in 0..64 {
    has_bit(tabs, k) == (is_grant and k == tabs.trailing_zeros())
  }

  prove is_grant == (tabs.trailing_zeros() < 64)
  prove is_grant == (tab < size)
  prove not has_bit(spaces, 0)
    and not has_bit(tabs, 0)
    and not has_bit(spaces, size - 1)
    and not has_bit(tabs, size - 1)
  if high & inside_of(size) == 0 { utf8_ascii(names[..size]) }

  if is_grant {
    prove names[tab] == '\t'
    prove is_utf8(names[..size][..tab]) and is_utf8(names[..size][tab + 1..])
  }
}
