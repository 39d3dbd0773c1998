import system { FakeDisk }
import ./stone { Fainted, open_to_carve }

with Fs, Disk, FileInfo, FileControl = FakeDisk.new()

const leaf = Heading { level: 1, register: 200 }

test "inscriptions are added one after another, until the tablet is exactly full" {
  layout = each(Layout.all)
  var stone = open_to_carve("stone", if_fresh: layout), space = Space { layout, tablet: 3 }
  var texts: List<Text> = ["first"]
  space.inscribe(edit stone, leaf, "first")
  while space.room() > 0 {
    filler = "x".repeat(min(space.room(), longest_inscription) - inscription.overhead)
    space.inscribe(edit stone, leaf, filler)
    texts.push(filler)
  }

  expect space.room() == 0 and stone.tablet_count() == 4

  var found = read(edit stone, 3), offset = heading_end
  expect found.heading == leaf and stone.tablets_read == 1
  for text in texts {
    expect found.text_at(stone, offset) == text.bytes
    offset += text.size + inscription.overhead
  }

  expect offset == layout.tablet_size and found.text_at(stone, offset) is none
  expect found.text_at(stone, heading_end) == "first".bytes
}

test "a faint leaves marks after the last finished inscription" {
  carved = each(0..heading_end + 5 + inscription.overhead)
  var stone = open_to_carve("stone", faint_after: carved)
  var space = Space { layout: :large, tablet: 0 }
  expect space.inscribe(edit stone, leaf, "first") fails Fainted {}

  var found = read(edit stone, 0)
  expect found.heading == if carved < heading_end { none } else { leaf }
  expect found.text_at(stone, heading_end) is none
  expect found.is_blank_from(stone, carved)
    and (carved == 0 or not found.is_blank_from(stone, carved - 1))
}

test "the layout is told from any finished heading" {
  (layout, other) = each((Layout.small, Layout.large), (Layout.large, Layout.small))
  {
    var stone = open_to_carve("stone", if_fresh: layout)
    expect layout_of(stone) is none

    var space = Space { layout, tablet: each(0, 1, 15, 16, 17) }
    space.inscribe(edit stone, leaf, "first")
    stone.carve(each(31, 32, 33) * layout.tablet_size, [0x8c])  // an unfinished heading
  }

  expect layout_of(open_to_carve("stone", if_fresh: other)) == layout
}

test "a tablet with some other heading is damaged" {
  var stone = open_to_carve("stone")
  stone.carve(0, inscription.encode(each("STONE3 and so on", "STONE2 and so on"), 0))
  expect read(edit stone, 0) fails Damaged { tablet: 0 }
}

test "the last mark is found, however much blank stone comes before it" {
  var stone = open_to_carve("stone")
  at = each(heading_end, 4095, 4096, 4096 + heading_end, window_size, 40_000, 65_535)
  stone.carve(at, "m")
  var found = read(edit stone, 0)
  expect found.blank_from(stone, heading_end) == at + 1 and found.is_blank_from(stone, at + 1)
}
