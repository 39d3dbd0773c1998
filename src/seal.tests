test "a seal reads back" (
  events: u32,
  root: TabletNumber,
  last_date: Date,
  begun_in: Version,
  is_opening: Bool,
) {
  summary = Summary {
    events,
    tablets: root / 2,
    root: if root == 0 { none } else { root },
    last_date,
    version: begun_in,
  }

  seal = Seal { summary, is_opening }
  expect parse_seal(seal.encode()) == seal
}
