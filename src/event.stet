// Grants and forfeits, and how they're written as lines of text.
must not panic

import time { Date }

// A tablet has to hold several entries, even if they all have the longest names.
pub const max_name_bytes = 255

// The tablets and the output both rely on a name having no tab, newline or zero in it.
pub fn is_name(text: Str) -> Bool {
  1 <= text.size <= max_name_bytes
    and text.bytes.all(byte => byte >= ' ' and byte != 0x7f)
    and not text.starts_with(" ")
    and not text.ends_with(" ")
}

pub type Name = Text where is_name(it)

// A grant names the new holder, and a forfeit has none.
pub data Event { date: Date, castle: Name, holder: Name? }

pub table Mistake  | message: Str {
  bad_line         | "expected DATE, grant, CASTLE and HOLDER, or DATE, forfeit and CASTLE, with tabs between them"
  bad_date         | "expected a real date, such as 1066-10-14"
  bad_year_or_date | "expected a year or a real date, such as 1066 or 1066-10-14"
  backward_span    | "--from is after --to"
  bad_name         | "a name must be 1 to 255 bytes of UTF-8, with no control characters and no space at either end"
}

pub fn parse_name(bytes: [u8]) -> Name {
  text = bytes.utf8() else fail Mistake.bad_name
  Name.of(text) else fail Mistake.bad_name
}

pub fn parse_date(bytes: [u8]) -> Date { Date.parse(bytes) else fail Mistake.bad_date }

// A year stands for its last day.
pub fn parse_year_or_date(bytes: [u8]) -> Date {
  claim if succeeds {
    bytes == time.date_text(result)
      or (bytes.parse_digits(10) == result.year and result.month == 12 and result.day == 31)
  }

  date = if bytes.parse_digits(10) is some(year) {
    Date.of(year, 12, 31)
  } else {
    Date.parse(bytes)
  }

  date else fail Mistake.bad_year_or_date
}

// At the start of a span, a year stands for its first day.
pub fn parse_start(bytes: [u8]) -> Date {
  claim if succeeds {
    bytes == time.date_text(result)
      or (bytes.parse_digits(10) == result.year and result.month == 1 and result.day == 1)
  }

  date = parse_year_or_date(bytes)
  if bytes.parse_digits(10) is none { date } else { Date { year: date.year, month: 1, day: 1 } }
}

pub spec fn is_a_name(bytes: [u8]) -> Bool {
  is_utf8(bytes)
    and 1 <= bytes.size <= 255
    and bytes[0] != ' '
    and bytes[bytes.size - 1] != ' '
    and every byte in bytes { byte >= ' ' and byte != 0x7f }
}

// The line of a load for this event, without its ending. With no holder, it's a forfeit.
pub spec fn says(line: [u8], date: Date, castle: [u8], holder: [u8]) -> Bool {
  is_a_name(castle)
    and if holder.is_empty() {
      line == time.date_text(date) + "\tforfeit\t" + castle
    } else {
      is_a_name(holder) and line == time.date_text(date) + "\tgrant\t" + castle + "\t" + holder
    }
}

pub spec fn Event.holder_bytes(self) -> [u8] {
  if @holder is some(name) { name.bytes } else { [] }
}

// `parse_line` accepts any line that says an event, and gives that event.
pub proof fn is_parsed(line: [u8], date: Date, castle: [u8], holder: [u8]) {
  require says(line, date, castle, holder)
  claim parse_line(line) returns found
    and found.date == date
    and found.castle == castle
    and found.holder_bytes() == holder

  time.date_text_round_trip(date, [])
  spec day = time.date_text(date)
  prove not day.has('\t') by {
    number_reads_back(date.year, 4)
    number_reads_back(date.month, 2)
    number_reads_back(date.day, 2)
  }

  if holder.is_empty() {
    prove line == day + "\t" + ("forfeit" + "\t" + castle)
    prove line.cut('\t') == (day, some("forfeit" + "\t" + castle))
    prove line.split_n('\t', 5) == [day, "forfeit", castle]
  } else {
    prove line == day + "\t" + ("grant" + "\t" + (castle + "\t" + holder))
    prove line.cut('\t') == (day, some("grant" + "\t" + (castle + "\t" + holder)))
    prove line.split_n('\t', 5) == [day, "grant", castle, holder]
  }
}

pub fn parse_line(line: [u8]) -> Event {
  claim if succeeds {
    says(line, result.date, result.castle, result.holder_bytes())
  }

  match line.split_n('\t', 5) {
    [date, verb, castle, holder] if verb == "grant".bytes => Event {
      date: parse_date(date),
      castle: parse_name(castle),
      holder: parse_name(holder),
    }
    [date, verb, castle] if verb == "forfeit".bytes => Event {
      date: parse_date(date),
      castle: parse_name(castle),
      holder: none,
    }
    else => fail Mistake.bad_line
  }
}

pub fn Event.line(self) -> Text {
  if @holder is some(holder) {
    "{@date}\tgrant\t{@castle}\t{holder}\n"
  } else {
    "{@date}\tforfeit\t{@castle}\n"
  }
}
