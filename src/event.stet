// Grants and forfeits, and how they're written as lines of text.
must not panic

import time { Date }

// A tablet has to hold several entries, even if they all have the longest names.
pub const max_name_bytes = 255

// The tablets and the output both rely on a name having no tab, newline or zero in it.
pub fn is_name(text: Str) -> Bool {
  1 <= text.size <= max_name_bytes
    and text.bytes.all(byte => byte >= ' ' and byte != 0x7f)
    and not text.starts_with(" ")
    and not text.ends_with(" ")
}

pub type Name = Text where is_name(it)

// A grant names the new holder, and a forfeit has none.
pub data Event { date: Date, castle: Name, holder: Name? }

pub table Mistake  | message: Str {
  bad_line         | "expected DATE, grant, CASTLE and HOLDER, or DATE, forfeit and CASTLE, with tabs between them"
  bad_date         | "expected a real date, such as 1066-10-14"
  bad_year_or_date | "expected a year or a real date, such as 1066 or 1066-10-14"
  bad_name         | "a name must be 1 to 255 bytes of UTF-8, with no control characters and no space at either end"
}

pub fn parse_name(bytes: [u8]) -> Name {
  text = bytes.utf8() else fail Mistake.bad_name
  Name.of(text) else fail Mistake.bad_name
}

pub fn parse_date(bytes: [u8]) -> Date { Date.parse(bytes) else fail Mistake.bad_date }

// A year stands for its last day.
pub fn parse_year_or_date(bytes: [u8]) -> Date {
  date = if bytes.parse_digits(10) is some(year) {
    Date.of(year, 12, 31)
  } else {
    Date.parse(bytes)
  }

  date else fail Mistake.bad_year_or_date
}

pub fn parse_line(line: [u8]) -> Event {
  match line.split_n('\t', 5) {
    [date, verb, castle, holder] if verb == "grant".bytes => Event {
      date: parse_date(date),
      castle: parse_name(castle),
      holder: parse_name(holder),
    }
    [date, verb, castle] if verb == "forfeit".bytes => Event {
      date: parse_date(date),
      castle: parse_name(castle),
      holder: none,
    }
    else => fail Mistake.bad_line
  }
}

pub fn Event.line(self) -> Text {
  if @holder is some(holder) {
    "{@date}\tgrant\t{@castle}\t{holder}\n"
  } else {
    "{@date}\tforfeit\t{@castle}\n"
  }
}
