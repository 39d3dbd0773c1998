// Finds the lines in a text, and works on their short fields many bytes at a time.
import masks

// These functions read whole blocks, so a text has to be followed by this many bytes of padding.
pub const padding = 128

// Where each newline is, in a text of up to 64 KB. It's kept between texts to save allocating.
pub type Ends {
  places: List<u16> = [],
  count: Size = 0,
  pub readonly high_bytes: Size = 0,  // how many of the text's bytes aren't ASCII
} where count <= places.size

pub fn Ends.new() -> Ends { Ends {} }

pub inline fn Ends.all(self) -> [u16] { @places[..@count] }

// Looks at the first `size` bytes of `text`.
pub simd fn Ends.find(edit self, text: [u8], size: Size) {
  require size < 1 << 16, size + padding <= text.size

  var places = @places.take(), count: Size = 0, high_bytes = 0
  @count = 0
  for at in 0..size by 64 {
    if places.size < count + 64 { places.grow_by(256, 0) }
    block = text[at..at + 64]
    inside = u64.max_value() >> (64 - min(size - at, 64))
    high_bytes += (masks.bitmask_x64(k => block[k] >= 128) & inside).count_ones()
    var newlines = masks.bitmask_x64(k => block[k] == '\n') & inside
    found = newlines.count_ones()

    // Storing a few places whether they're wanted or not saves a branch that can't be predicted.
    edit next = places[count..count + 64]
    for k in 0..4 {
      next[k] = u16.wrap(at + masks.first_set_bit(newlines))
      newlines = masks.clear_first_set_bit(newlines)
    }

    for k in 4..found {
      next[k] = u16.wrap(at + masks.first_set_bit(newlines))
      newlines = masks.clear_first_set_bit(newlines)
    }

    count += found
  }

  @places = places
  @count = count
  @high_bytes = high_bytes
}

// The place of the first tab at or after `from`, or else `end`.
pub inline fn find_tab(text: [u8], from: Size, end: Size) -> Size {
  require from <= end, end + 32 <= text.size

  block = text[from..from + 32]
  tabs = masks.bitmask_x32(k => block[k] == '\t')
  if tabs == 0 { return from + text[from..end].find_or_end('\t') }
  min(from + tabs.trailing_zeros(), end)
}

const ones_then_zeros: [u8; 48] = first_half_set()

fn first_half_set() -> [u8; 48] {
  var bytes = [u8(0); 48]
  bytes[..24].fill(255)
  bytes
}

// Word 0, 1 or 2 of the field of this size at `at`, with zeros after the field's end.
pub inline fn word(text: [u8], at: Size, size: Size, index: Size) -> u64 {
  require index < 3, at + 24 <= text.size

  text.load_le64(at + 8 * index) & ones_then_zeros.load_le64(24 - min(size, 24) + 8 * index)
}

// The first 16 bytes of a name, as numbers that sort as the bytes do.
pub data Prefix { high: u64, low: u64 }

pub const prefix_size = 16

pub inline fn prefix(text: [u8], at: Size, size: Size) -> Prefix {
  require at + 24 <= text.size

  Prefix { high: word(text, at, size, 0).swap_bytes(), low: word(text, at, size, 1).swap_bytes() }
}

pub inline fn Prefix.is_before(self, other: Prefix) -> Bool {
  (@high < other.high) | ((@high == other.high) & (@low < other.low))
}

// Copies a field, and may overwrite up to 32 bytes after the copy.
pub inline fn copy_field(edit to: [u8], at: Size, from: [u8], start: Size, size: Size) {
  to[at..at + 32].copy_from(from[start..start + 32])
  if size > 32 { to[at..at + size].copy_from(from[start..start + size]) }
}

pub fn padded(text: [u8]) -> List<u8> { concat([text, [u8(0); padding]]) }
