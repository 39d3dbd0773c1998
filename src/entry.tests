import ./plain { current_on, decode_all }

fn year(number: Int) -> Date {
  Date.of(number, 1, 1) else panic("a test's year is out of range")
}

fn grant_entry(number: Int, castle: Str, holder: Str) -> Entry {
  Entry { date: year(number), castle, target: :holder(holder) }
}

fn forfeit_entry(number: Int, castle: Str) -> Entry {
  Entry { date: year(number), castle, target: :nobody }
}

fn encode_all(entries: [Entry]) -> List<u8> {
  var text = List<u8>()
  for entry in entries { entry.encode_onto(edit text) }
  text
}

test "a leaf's entries read back" {
  entries: List<Entry> = [grant_entry(0, "Château", "Ælfric"), forfeit_entry(9999, "Château")]
  expect decode_all(encode_all(entries), is_leaf: true) == entries
  expect decode_all(encode_all(entries)[..20], is_leaf: true) is none
}

test "a branch's entries read back" (date: Date, child: TabletNumber) {
  entries: List<Entry> = [Entry { date, castle: each("", "Dover"), target: :child(child) }]
  expect decode_all(encode_all(entries), is_leaf: false) == entries
}

test "the latest entry up to the date is in force" {
  history: List<Entry> = [
    grant_entry(1067, "York", "William"),
    grant_entry(1067, "Dover", "Odo"),
    grant_entry(1070, "York", "Hugh"),
    grant_entry(1070, "York", "Alan"),
    forfeit_entry(1082, "Dover"),
  ]

  expect current_on(year(1066), history).entries.is_empty()
  expect current_on(year(1069), history).entries == [history[1], history[0]]
  expect current_on(year(1070), history).entries == [history[1], history[3]]
  expect current_on(year(1082), history).entries == [history[3]]
}

test "a castle falls under the nearest entry at or before it" {
  current = current_on(year(1), [grant_entry(1, "Dover", "a"), grant_entry(1, "York", "b")])
  expect current.at_or_before("Arundel") is none
  expect current.at_or_before(each("Dover", "Ludlow"))?.castle == "Dover"
  expect current.at_or_before(each("York", "Zenda"))?.castle == "York"
}

test "few entries stay together, and many are halved" {
  entries = List.filled_by(8, i => grant_entry(1, "c{i}", "ab"))  // 10 bytes each
  expect divide(entries[..0], 80).map(share => share.size) == [0]
  expect divide(entries, 80).map(share => share.size) == [8]
  expect divide(entries, 79).map(share => share.size) == [4, 4]
  expect divide(entries, 39).map(share => share.size) == [2, 2, 2, 2]
}

test "dividing loses nothing, and keeps to the limit" (name_sizes: List<u8>) {
  entries = name_sizes.map(size => grant_entry(1, "x".repeat(size), "ab"))
  shares = divide(entries, 300)
  expect shares.flatten() == entries and shares.all(share => total_size(share) <= 300)
}
