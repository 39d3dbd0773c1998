part of day

proof fn numbers_keep_order(one: Day, other: Day) {
  require one & digit_bits == digit_bits, other & digit_bits == digit_bits
  claim (one < other) == (number_of(one) < number_of(other)) by bits
}

proof fn has_a_date(day: Day) {
  require is_day(day)
  claim number_of(day) <= 3_652_424
  claim marks.days_until(time.date_of_epoch_day(number_of(day) - 719_528)) == number_of(day)
  claim of(time.date_of_epoch_day(number_of(day) - 719_528)) == day
}

spec fn days_since_march(month: Int, day: Int) -> Int {
  (153 * ((month + 9) % 12) + 2) / 5 + day - 1
}

// The year of the 1 March before, counting from 400 years early.
spec fn march_year(date: Date) -> Int {
  date.year + if date.month <= 2 { 399 } else { 400 }
}

spec fn days_before(year: Int) -> Int { 365 * year + year / 4 - year / 100 + year / 400 }

proof fn counted_from_march(date: Date) {
  claim marks.days_until(date) + days_in_400_years - 60
      == days_before(march_year(date)) + days_since_march(date.month, date.day) by {
    cases date.month
  }

  claim 0
      <= days_since_march(date.month, date.day)
      < days_before(march_year(date) + 1) - days_before(march_year(date)) by {
    cases date.month
  }

  claim (days_since_march(date.month, date.day) >= 306) == (date.month <= 2) by { cases date.month }
}

proof fn divides_up(year: Int, day: Int, count: Int) {
  require 0 <= year, 0 <= day < days_before(year + 1) - days_before(year)
  require count == days_before(year) + day
  claim (4 * count + 3) / days_in_400_years == year / 100
  claim (4 * count + 3) % days_in_400_years / 4 == 365 * (year % 100) + year % 100 / 4 + day
  claim (4 * (365 * (year % 100) + year % 100 / 4 + day) + 3) / 1461 == year % 100
  claim (4 * (365 * (year % 100) + year % 100 / 4 + day) + 3) % 1461 / 4 == day
}

proof fn text_of_date(date: Date) {
  claim time.date_text(date) == [
    48 + date.year / 1000,
    48 + date.year / 100 % 10,
    48 + date.year / 10 % 10,
    48 + date.year % 10,
    45,
    48 + date.month / 10,
    48 + date.month % 10,
    45,
    48 + date.day / 10,
    48 + date.day % 10,
  ]
}

spec fn pair(number: Int) -> Int { 48 + number / 10 + 256 * (48 + number % 10) }

spec fn ending(month: Int, day: Int) -> Int {
  45 + (pair(month) << 8) + (45 << 24) + (pair(day) << 32) + (10 << 48)
}

proof fn tables_are_right(date: Date) {
  claim digit_pairs[date.year / 100] == pair(date.year / 100)
  claim digit_pairs[date.year % 100] == pair(date.year % 100)
  claim months_and_days[days_since_march(date.month, date.day)] == ending(date.month, date.day)

  prove every n in 0..100 { digit_pairs[n] == pair(n) }
  prove every month in 1..13 {
    every day in 1..time.month_length(2004, month) + 1 {
      months_and_days[days_since_march(month, day)] == ending(month, day)
    }
  }
}
