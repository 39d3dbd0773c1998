type Piece = newline | tab | letters(u8) | high

fn text_of(pieces: [Piece]) -> List<u8> {
  var text = List<u8>()
  for piece in pieces.first_items(200) {
    match piece {
      :newline => text.push('\n')
      :tab => text.push('\t')
      :letters(count) => text.grow_by(count, 'a')
      :high => text.push(200)
    }
  }

  text
}

test "every newline and high byte is found" (pieces: List<Piece>) {
  text = text_of(pieces)
  var ends = Ends()
  origin = each(0, (1 << 16) - text.size)
  ends.find(text, origin)
  expect ends.all().map(at => at - origin)
    == List.filled_by(text.size, at => at).filter(at => text[at] == '\n')

  expect ends.high_bytes == text.count(byte => byte >= 128)
}

test "a text may be all newlines" {
  var ends = Ends()
  ends.find(List.filled(1000, u8('\n')))
  expect ends.all() == List.filled_by(1000, at => u16(at))
}

test "a tab is found however far off it is" (pieces: List<Piece>) {
  text = text_of(pieces)
  expect find_tab(text + List.filled(padding, each(u8('\t'), 0)), 0, text.size)
    == text.find_or_end('\t')
}

test "prefixes sort as the start of their names do" {
  names: List<Text> = [
    "", "a", "abcdefgh", "abcdefgha", "abcdefghijklmnop", "abcdefghijklmnopq", "é",
  ]
  (one, other) = (each(names), each(names))
  expect prefix(padded("{one}zz"), 0, one.size).is_before(prefix(padded(other), 0, other.size))
    == (one.first_bytes(prefix_size) < other.first_bytes(prefix_size))
}
