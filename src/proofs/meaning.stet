part of meaning

pub proof fn one_more_line(text: [u8], line: [u8]) {
  require text.size == 0 or text[text.size - 1] == '\n', not line.has('\n')
  claim lines_of(text + line + "\n") == lines_of(text) + [line]

  spec whole = text + line + "\n"
  prove whole[..whole.size - 1] == text + line
  prove (text + line).find_last('\n') == if text.size == 0 { none } else { some(text.size - 1) }
  prove whole[..text.size] == text and whole[text.size..whole.size - 1] == line
}
