import system { FakeDisk }
import ./stone { Fainted, open_to_carve }

with Fs, Disk, FileInfo, FileControl = FakeDisk.new()

const leaf = Heading { level: 1, register: 200 }

test "inscriptions are added one after another, until the tablet is exactly full" {
  var stone = open_to_carve("stone"), space = Space { tablet: 3 }
  space.inscribe(edit stone, leaf, "first")
  filler = "x".repeat(space.room() - inscription.overhead)
  space.inscribe(edit stone, leaf, filler)
  expect space.room() == 0 and stone.tablet_count() == 4

  texts: List<List<u8>> = [copy "first".bytes, copy filler.bytes]
  expect read(edit stone, 3) == Tablet { heading: leaf, texts, used: tablet_size, debris: 0 }
}

test "a faint leaves debris after the last finished inscription" {
  heading_end = tablet_size - capacity
  carved = each(0..heading_end + 5 + inscription.overhead)
  var stone = open_to_carve("stone", faint_after: carved), space = Space { tablet: 0 }
  expect space.inscribe(edit stone, leaf, "first") fails Fainted {}

  expect read(edit stone, 0)
    == if carved < heading_end {
      Tablet { heading: none, texts: [], used: 0, debris: carved }
    } else {
      Tablet { heading: leaf, texts: [], used: heading_end, debris: carved - heading_end }
    }
}

test "a tablet with some other heading is damaged" {
  expect parse(inscription.encode("STONE2 and so on", 0), 0) fails Damaged { tablet: 0 }
}
