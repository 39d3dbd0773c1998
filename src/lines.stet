// Finds the lines in a text, and works on their short fields many bytes at a time.
import masks

// Fields are read in whole blocks, so a text has to be followed by this many bytes of padding.
pub const padding = 128

// Where each newline is, in a text of up to 64 KB. It's kept between texts to save allocating.
pub type Ends {
  places: List<u16> = [],
  count: Size = 0,
  pub readonly high_bytes: Size = 0,  // how many of the text's bytes aren't ASCII
} where count <= places.size

pub fn Ends.new() -> Ends { Ends {} }

pub inline fn Ends.all(self) -> [u16] { @places[..@count] }

// The places count from `origin`, which stands for the text's first byte.
pub simd fn Ends.find(edit self, text: [u8], origin: Size = 0) {
  require origin + text.size <= 1 << 16

  var places = @places.take(), count: Size = 0, high_bytes = 0, at: Size = 0
  @count = 0
  while at + 64 <= text.size {
    high_bytes += add_ends(text[at..at + 64], origin + at, edit places, edit count)
    at += 64
  }

  var last = [u8(0); 64]
  last[..text.size - at].copy_from(text[at..])
  high_bytes += add_ends(last, origin + at, edit places, edit count)

  @places = places
  @count = count
  @high_bytes = high_bytes
}

// Returns how many of the block's bytes aren't ASCII.
inline fn add_ends(block: [u8], at: Size, edit places: List<u16>, edit count: Size) -> Int {
  require block.size == 64

  if places.size < count + 64 { places.grow_by(256, 0) }
  var newlines = masks.bitmask_x64(k => block[k] == '\n')
  found = newlines.count_ones()

  // Storing a few places whether they're wanted or not saves a branch that can't be predicted. It's
  // only the unwanted ones that can wrap.
  edit next = places[count..count + 64]
  for k in 0..4 {
    next[k] = u16.wrap(at + masks.first_set_bit(newlines))
    newlines = masks.clear_first_set_bit(newlines)
  }

  if found > 4 {
    for k in 4..found {
      next[k] = u16(at + masks.first_set_bit(newlines))
      newlines = masks.clear_first_set_bit(newlines)
    }
  }

  count += found
  masks.bitmask_x64(k => block[k] >= 128).count_ones()
}

// The place of the first tab at or after `from`, or else `end`.
pub inline fn find_tab(text: [u8], from: Size, end: Size) -> Size {
  require from <= end, end + 32 <= text.size

  block = text[from..from + 32]
  tabs = masks.bitmask_x32(k => block[k] == '\t')
  if tabs == 0 { return from + text[from..end].find_or_end('\t') }
  min(from + tabs.trailing_zeros(), end)
}

const ones_then_zeros: [u8; 48] = first_half_set()

fn first_half_set() -> [u8; 48] {
  var bytes = [u8(0); 48]
  bytes[..24].fill(255)
  bytes
}

// Word 0, 1 or 2 of the field of this size at `at`, with zeros after the field's end.
pub inline fn word(text: [u8], at: Size, size: Size, index: Size) -> u64 {
  require index < 3, at + 24 <= text.size

  text.load_le64(at + 8 * index) & ones_then_zeros.load_le64(24 - min(size, 24) + 8 * index)
}

// The first 16 bytes of a name, as numbers that sort as the bytes do.
pub data Prefix { high: u64, low: u64 }

pub const prefix_size = 16

pub inline fn prefix(text: [u8], at: Size, size: Size) -> Prefix {
  require at + 24 <= text.size

  Prefix { high: word(text, at, size, 0).swap_bytes(), low: word(text, at, size, 1).swap_bytes() }
}

pub inline fn Prefix.is_before(self, other: Prefix) -> Bool {
  (@high < other.high) | ((@high == other.high) & (@low < other.low))
}

pub fn padded(text: [u8]) -> List<u8> { concat([text, [u8(0); padding]]) }
