// An inscription is what the mason carves in one go:
//
//     size (2 digits) | check on the size (1) | text | CRC-32C of the text and its position (5)
//
// None of its bytes is blank. So if the mason faints, it has a blank in it, and is known to be
// unfinished without the checksum. That leaves a wrong checksum with one meaning, which is damage.
import crc
import ./marks

const size_width = 2
pub const head_size = size_width + 1
const checksum_width = 5
pub const overhead = head_size + checksum_width

pub type Reading = whole(text: [u8]) | unfinished | damaged

// Without this, damage could stretch an inscription over blank stone, and pass for a faint.
fn size_check(text_size: Size) -> u8 { marks.digit(text_size + text_size / 128) }

// The position is included so that text that was copied to the wrong place doesn't pass.
fn checksum(text: [u8], position: Size) -> Size {
  Int(crc.crc32c(crc.crc32c(0, u64(position).le_bytes()), text))
}

// `position` is where the inscription will start in the file.
pub fn encode(text: [u8], position: Size) -> List<u8> {
  require text.size < marks.limits[size_width]
  require not text.has(marks.blank)
  claim result.size == text.size + overhead
  claim not result.has(marks.blank)

  var bytes = marks.number(text.size, size_width)
  bytes.push(size_check(text.size))
  bytes.extend(text)
  bytes.extend(marks.number(checksum(text, position), checksum_width))
  bytes
}

// Reads the inscription at the start of `stone`. One that was never begun counts as unfinished.
pub fn decode(stone: [u8], position: Size) -> Reading {
  claim never panics
  claim if result is :whole(text) {
    text.size + overhead <= stone.size and text == stone[head_size..head_size + text.size]
  }

  head = stone.slice(0, head_size) else return :unfinished
  if head.any(byte => byte != marks.blank and byte < 128) { return :damaged }
  if head.has(marks.blank) { return :unfinished }
  text_size = marks.read_number(head, 0, size_width) else return :damaged
  if head[size_width] != size_check(text_size) { return :damaged }

  bytes = stone.slice(0, text_size + overhead) else return :damaged
  if bytes.has(marks.blank) { return :unfinished }
  text = bytes[head_size..head_size + text_size]
  stated = marks.read_number(bytes, head_size + text_size, checksum_width)
  if stated == checksum(text, position) { :whole(text) } else { :damaged }
}

// Whichever of its bytes the mason got to, an inscription reads as exactly its text if they're all
// there, and as unfinished if they aren't. It never reads as some other text, or as damage.
pub proof fn is_whole_or_absent(text: [u8], position: Size, stone: [u8]) {
  require text.size < marks.limits[size_width] and not text.has(marks.blank)
  require stone.size >= text.size + overhead
  require every at, mark in encode(text, position) { stone[at] == mark or stone[at] == marks.blank }

  claim if stone[..text.size + overhead].has(marks.blank) {
    decode(stone, position) is :unfinished
  } else {
    decode(stone, position) is :whole(found) and found == text
  }
}
