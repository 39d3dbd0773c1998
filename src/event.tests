test "a line reads back" {
  line = each("1067-03-01\tgrant\tDover\tOdo of Bayeux", "0871-01-08\tforfeit\tChâteau Gaillard")
  expect parse_line(line).line() == "{line}\n"
}

test "a line with the wrong fields is refused" {
  line = each(
    "",
    "1067-03-01 grant Dover Odo",
    "1067-03-01\tgrant\tDover",
    "1067-03-01\tgrant\tDover\tOdo\tHugh",
    "1067-03-01\tforfeit\tDover\tOdo",
    "1067-03-01\tbesiege\tDover",
  )

  expect parse_line(line) fails :bad_line
}

expect parse_line("1067-02-29\tforfeit\tDover") fails :bad_date
expect parse_line("1067\tforfeit\tDover") fails :bad_date

test "a name that couldn't be carved or printed is refused" {
  expect parse_name(each("", " Dover", "Dover ", "Do\nver", "Do\tver")) fails :bad_name
  expect parse_name([each(u8(0), 0x7f, 0xff)]) fails :bad_name
  expect parse_name("x".repeat(256)) fails :bad_name
  expect parse_name("x".repeat(255)).size == 255
}

test "a year stands for its last day" {
  expect "{parse_year_or_date("871")}" == "0871-12-31"
  expect "{parse_year_or_date("1066-10-14")}" == "1066-10-14"
  expect parse_year_or_date(each("", "10000", "-5", "1066-10")) fails :bad_year_or_date
}

test "at the start of a span, a year stands for its first day" {
  expect "{parse_start("871")}" == "0871-01-01"
  expect "{parse_start("1066-12-31")}" == "1066-12-31"
  expect parse_start(each("", "10000", "-5", "1066-10")) fails :bad_year_or_date
}
