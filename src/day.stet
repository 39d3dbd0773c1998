// A Day is a date as it's carved: its four marks, read as one little-endian number. Later dates
// have larger numbers, so days can be checked, compared and copied without being decoded.
import time { Date }
import ./marks

part proofs/day

pub type Day = u32

const digit_bits: u32 = 0x8080_8080
pub const first = of(marks.first_date)
pub const last = of(Date { year: 9999, month: 12, day: 31 })

pub fn of(date: Date) -> Day {
  claim is_day(result) and number_of(result) == marks.days_until(date)

  number = u32(date.day_number() - marks.first_date.day_number())
  digit_bits
    | (number & 0x7f)
    | ((number & 0x3f80) << 1)
    | ((number & 0x1f_c000) << 2)
    | ((number & 0xfe0_0000) << 3)
}

pub inline fn is_day(carved: u32) -> Bool { carved & digit_bits == digit_bits and carved <= last }

// How many days it is since the first one.
inline fn number_of(day: Day) -> u32 {
  (day & 0x7f) | ((day >> 1) & 0x3f80) | ((day >> 2) & 0x1f_c000) | ((day >> 3) & 0xfe0_0000)
}

// Days are in the order of the calendar, and each gives its date back.
pub proof fn keeps_dates(one: Date, other: Date) {
  claim (of(one) < of(other)) == (one < other)
  claim (of(one) < of(other))
    == ((one.year, one.month, one.day) < (other.year, other.month, other.day))
  claim to_date(of(one)) == one
  claim marks.is_number(of(one).le_bytes(), marks.days_until(one))  // It's the date's own marks.

  time.epoch_day_round_trip(one)
  numbers_keep_order(of(one), of(other))
}

pub spec fn date_of(day: Int) -> Date {
  claim if 0 <= day <= last and is_day(u32(day)) { of(result) == day } by { has_a_date(u32(day)) }

  if 0 <= day <= last {
    time.date_of_epoch_day(number_of(u32(day)) - 719_528)
  } else {
    marks.first_date
  }
}

pub fn to_date(day: Day) -> Date {
  claim if is_day(day) {
    of(result) == day and marks.days_until(result) == number_of(day)
  }

  proof if is_day(day) { has_a_date(day) }
  marks.first_date.plus_days(number_of(day)) else panic("a day is checked when it's read")
}

pub const line_size = "1066-10-14\n".size

// Writes the date and a newline, and overwrites one more byte.
pub inline fn print(day: Day, edit out: [u8]) {
  require out.size == line_size + 1
  proved require is_day(day)
  claim never panics
  claim every date: Date {
    if day == of(date) { out[..line_size] == time.date_text(date) + "\n" }
  }

  proof has_a_date(day)
  (year, since_march) = year_and_day(number_of(day))
  out.store_le16(0, digit_pairs[year / 100])
  out.store_le16(2, digit_pairs[year % 100])
  out.store_le64(4, months_and_days[since_march])
  prove every date: Date {
    if day == of(date) { out[..line_size] == time.date_text(date) + "\n" }
  } by {
    text_of_date(date)
    tables_are_right(date)
  }
}

// The year of the day with this number, and how many days it is since the 1 March before.
inline fn year_and_day(number: u32) -> (u32, u32) {
  proved require number <= 3_652_424
  claim never panics
  claim result.0 <= 9999 and result.1 < 366
  claim every date: Date {
    if number == marks.days_until(date) {
      result.0 == date.year and result.1 == days_since_march(date.month, date.day)
    }
  }

  // This counts from 1 March, so that a leap day ends its year, and starts 400 years early.
  quarter_days = 4 * (number + days_in_400_years - 60) + 3
  century = quarter_days / days_in_400_years
  in_century = (quarter_days % days_in_400_years) | 3
  since_march = in_century % 1461 / 4
  prove in_century == quarter_days % days_in_400_years / 4 * 4 + 3
  prove every date: Date {
    if number == marks.days_until(date) {
      100 * century + in_century / 1461 == march_year(date)
        and since_march == days_since_march(date.month, date.day)
    }
  } by {
    counted_from_march(date)
    divides_up(
      march_year(date),
      days_since_march(date.month, date.day),
      number + days_in_400_years - 60,
    )
  }

  (100 * century + in_century / 1461 + u32(since_march >= 306) - 400, since_march)
}

const days_in_400_years = 146_097

const digit_pairs: [u16; 100] = tabulate([u16(0); 100], n => n.zero_pad(2).bytes.load_le16(0))

const months_and_days: [u64; 366] = tabulate([u64(0); 366], since_march => {
  date = Date.from_day_number(Date { year: 2003, month: 3, day: 1 }.day_number() + since_march)
  "{date}\n".bytes[4..].load_le64_padded()
})

fn tabulate<T: Plain, n>(take items: [T; n], item: fn(Int) -> T) -> [T; n] {
  for i in 0..n { items[i] = item(i) }
  items
}
