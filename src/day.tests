fn printed(date: Date) -> List<u8> {
  var out = [u8(0); line_size + 1]
  print(of(date), edit out)
  copy out[..line_size]
}

test "a day is its date's marks, and sorts as the date does" (date: Date, other: Date) {
  expect of(date) == marks.date(date).load_le32(0) and to_date(of(date)) == date
  expect (of(date) < of(other)) == (date < other)
}

test "marks are a day if they read as a date" (carved: u32) {
  near = each(carved, carved | digit_bits, (carved & 0x01ff_ffff) | digit_bits, last, last + 1)
  expect is_day(near) == (marks.read_date(near.le_bytes(), 0) is not none)
}

test "a day prints as its date does" (date: Date) { expect printed(date) == "{date}\n".bytes }

test "in every year, the days around the end of February and of the year print as their dates do" {
  for year in 0..10_000 {
    for (month, day) in [(1, 1), (2, 28), (2, 29), (3, 1), (12, 31)] {
      date = Date.of(year, month, day) else continue
      expect printed(date) == "{date}\n".bytes
    }
  }
}
