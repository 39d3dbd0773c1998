// A mark is one carved byte. Blank stone reads as zero and no mark is zero, so a byte that the
// mason never reached can always be told from one that was carved.
//
// Numbers are written in base 128, low digit first, and each digit has its top bit set.
must not panic

import time { Date }

pub const blank: u8 = 0

pub simd fn is_blank(bytes: [u8]) -> Bool {
  claim result == bytes.all(byte => byte == blank)

  var highest = blank
  for byte in bytes { highest = max(highest, byte) }
  highest == blank
}

// The place after the last mark, or 0 if there's none.
pub fn end_of_marks(bytes: [u8]) -> Size {
  claim result <= bytes.size and (result == 0 or bytes[result - 1] != blank)
  claim every at in result..bytes.size { bytes[at] == blank }

  var end = bytes.size
  while end >= 8 and bytes.load_le64(end - 8) == 0 { end -= 8 }
  while end > 0 and bytes[end - 1] == blank { end -= 1 }
  end
}

// Whether a mason who fainted while carving `whole` could have left these bytes.
pub fn is_part_of(bytes: [u8], whole: [u8]) -> Bool {
  for at, byte in bytes {
    if byte != blank and whole.get(at) != byte { return false }
  }

  true
}

pub fn digit(value: Size) -> u8 {
  claim result == 128 + value % 128

  u8(128 + value % 128)
}

// The number of digits in a field.
pub type Width = Int where 0 <= it <= 7

// How many different numbers fit in a field of each width.
pub const limits = [1, 1 << 7, 1 << 14, 1 << 21, 1 << 28, 1 << 35, 1 << 42, 1 << 49]

// The number that these digits stand for.
pub spec fn value_of(digits: [u8]) -> Int {
  if digits.size == 0 { 0 } else { digits[0] - 128 + 128 * value_of(digits[1..]) }
}

pub spec fn is_number(digits: [u8], value: Int) -> Bool {
  (every mark in digits { mark >= 128 }) and value_of(digits) == value
}

pub spec fn digits_of(value: Int, width: Int) -> [u8] {
  decreases width

  if width <= 0 or value < 0 {
    []
  } else {
    [u8(128 + value % 128)] + digits_of(value / 128, width - 1)
  }
}

pub proof fn is_written_one_way(digits: [u8], value: Int) {
  require is_number(digits, value)
  claim value >= 0 and digits == digits_of(value, digits.size)

  if digits.size > 0 { is_written_one_way(digits[1..], value_of(digits[1..])) }
}

pub fn number(value: Size, width: Width) -> List<u8> {
  require value < limits[width]
  claim result.size == width
  claim not result.has(blank)
  claim is_number(result, value) and result == digits_of(value, width)

  digits = List.filled_by(width, place => digit(value >> (7 * place)))

  digits
}

// Returns none if the field runs past the end, or holds anything but digits.
pub fn read_number(bytes: [u8], at: Size, width: Width) -> Size? {
  claim if result is some(value) {
    at + width <= bytes.size and is_number(bytes[at..at + width], value)
  } else {
    at + width > bytes.size or any mark in bytes[at..at + width] { mark < 128 }
  }

  field = try bytes.slice(at, at + width)
  var value = 0
  for mark in reverse field {
    if mark < 128 { return none }
    value = value * 128 + (mark - 128)
  }

  value
}

// A date is written as the number of days since the first one.
pub const first_date = Date { year: 0, month: 1, day: 1 }
pub const date_width = 4

// How many days it is since the first one.
pub spec fn days_until(day: Date) -> Int {
  claim 0 <= result <= 3_652_424 by { time.epoch_day_round_trip(day) }

  time.epoch_day(day) - time.epoch_day(first_date)
}

pub fn date(day: Date) -> List<u8> {
  claim result.size == date_width and is_number(result, days_until(day))

  number(day.day_number() - first_date.day_number(), date_width)
}

pub fn read_date(bytes: [u8], at: Size) -> Date? {
  claim every day: Date {
    (result == day)
      == (at + date_width <= bytes.size and is_number(bytes[at..at + date_width], days_until(day)))
  }

  first_date.plus_days(try read_number(bytes, at, date_width))
}

test "a date reads back" (day: Date) { expect read_date(date(day), 0) == day }

expect number(0, 2) == [128, 128]
expect number(129, 3) == [129, 129, 128]
expect read_number([129, 0], 0, 2) is none
expect read_number([129], 0, 2) is none

test "a number reads back" (value: u32, width: Width) {
  fitting = Int(value) % limits[width]
  expect read_number(number(fitting, width), 0, width) == fitting
}

test "the largest number of each width reads back" {
  width = each(0..8)
  expect read_number(number(limits[width] - 1, width), 0, width) == limits[width] - 1
}
