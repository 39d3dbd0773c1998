import ./entry { Entry }

// These begin alike, and are on both sides of what fits in a prefix, a cell and a hash's block.
fn name_for(number: u16) -> Text { "{number % 300}".pad_start(Int(number / 300 % 60), 'x') }

test "castles are found by name, and sorted by it" (numbers: List<u16>, sorted: u8) {
  names = Set.of(numbers.map(number => name_for(number))).keys()
  var castles = Castles(), ids = List<CastleId>()
  for name in names {
    expect castles.find(name) is none
    ids.push(castles.add(name))
  }

  for id, name in names { expect castles.find(name) == CastleId(id) }

  var first = copy ids.first_items(sorted)
  castles.sort(edit first, 0)
  ids[..first.size].copy_from(first)
  castles.sort(edit ids, first.size)
  expect ids.map(id => names[id]) == names.sorted()
}

test "the table of castles grows, and still finds each one" {
  var castles = Castles()
  for number in 0..5000 { _ = castles.add("{number}") }
  for number in 0..5000 { expect castles.find("{number}") == CastleId(number) }
}

test "an entry is written as the plain code writes it, whatever its names' sizes" {
  castle = "c".repeat(each(1, short_name, short_name + 1, 255))
  var castles = Castles()
  id = castles.add(castle)
  for size in [1, 255, short_holder, short_holder + 1, 0, 2] {
    holder = "h".repeat(size)
    castles.set_holder(id, holder, day.of(marks.first_date))

    castles.set_number(id, unnamed)
    var written = List<u8>(), expected = List<u8>()
    castles.write_entry(id, edit written)
    target: entry.Target = if size == 0 { :nobody } else { :holder(holder) }
    Entry { date: marks.first_date, castle, target }.encode_onto(edit expected)
    expect written == expected and written.size == castles.cells[id].entry_size(size)

    castles.set_number(id, 300)
    written.clear()
    castles.write_entry(id, edit written)
    expect written
      == concat([marks.date(marks.first_date), "\t", marks.number(300, 2), holder, "\n"])
    expect written.size == castles.cells[id].entry_size(size)
  }
}
