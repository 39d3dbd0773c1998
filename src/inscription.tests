type Mark = u8 where it != 0

fn on_blank_stone(text: [u8], position: Size) -> List<u8> {
  encode(text, position) + List.filled(20, marks.blank)
}

test "an inscription reads back" (text: List<Mark>, position: u32) {
  bytes: List<u8> = text.map(mark => u8(mark))
  expect decode(on_blank_stone(bytes, position), position) == :whole(bytes)
}

test "an inscription that was cut short or has a gap is unfinished" {
  var stone = on_blank_stone("Dover", 7)
  from = each(0..5 + overhead)
  stone[from..from + each(1, 2, 20)].fill(marks.blank)
  expect decode(stone, 7) == :unfinished
}

test "any byte that's changed to any other mark is damage" {
  whole = on_blank_stone("Dover", 7)
  for at in 0..5 + overhead {
    for mark in 1..256 {
      var stone = copy whole
      stone[at] = u8(mark)
      expect stone == whole or decode(stone, 7) == :damaged
    }
  }
}

expect decode(on_blank_stone("Dover", 7), 8) == :damaged
