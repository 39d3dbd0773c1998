import system { FakeDisk }
import ./stone { Fainted, open_to_carve }

with Fs, Disk, FileInfo, FileControl = FakeDisk.new()

const leaf = Heading { level: 1, register: 200 }

test "inscriptions are added one after another, until the tablet is exactly full" {
  var stone = open_to_carve("stone"), space = Space { tablet: 3 }
  space.inscribe(edit stone, leaf, "first")
  filler = "x".repeat(space.room() - inscription.overhead)
  space.inscribe(edit stone, leaf, filler)
  expect space.room() == 0 and stone.tablet_count() == 4

  found = read(edit stone, 3)
  expect found.heading == leaf and found.text_at(heading_end) == "first".bytes
  expect found.text_at(heading_end + 5 + inscription.overhead) == filler.bytes
  expect found.text_at(tablet_size) is none
}

test "a faint leaves marks after the last finished inscription" {
  carved = each(0..heading_end + 5 + inscription.overhead)
  var stone = open_to_carve("stone", faint_after: carved), space = Space { tablet: 0 }
  expect space.inscribe(edit stone, leaf, "first") fails Fainted {}

  found = read(edit stone, 0)
  expect found.heading == if carved < heading_end { none } else { leaf }
  expect found.text_at(heading_end) is none
  expect found.is_blank_from(carved) and (carved == 0 or not found.is_blank_from(carved - 1))
}

test "a tablet with some other heading is damaged" {
  var stone = open_to_carve("stone")
  stone.carve(0, inscription.encode("STONE2 and so on", 0))
  expect read(edit stone, 0) fails Damaged { tablet: 0 }
}
