// Finds the lines in a text, and works on their short fields many bytes at a time.
import masks

part proofs/lines

// Fields are read in whole blocks, so a text has to be followed by this many bytes of padding.
pub const padding = 128

// Where each newline is, in a text of up to 64 KB. It's kept between texts to save allocating.
pub type Ends {
  places: List<u16> = [],
  count: Size = 0,
  pub readonly high_bytes: Size = 0,  // how many of the text's bytes aren't ASCII
} where count <= places.size

pub fn Ends.new() -> Ends { Ends {} }

pub inline fn Ends.all(self) -> [u16] { @places[..@count] }

// Where the line with this number starts.
pub spec fn line_start(ends: [u16], line: Int, origin: Int) -> Int {
  if 0 < line <= ends.size { Int(ends[line - 1]) + 1 } else { origin }
}

pub spec fn has_no_newline(text: [u8], start: Int, end: Int) -> Bool {
  every at in 0..text.size {
    if start <= at < end { text[at] != '\n' }
  }
}

// Each of `ends` is the next newline, and there are no more in the text's first `size` bytes.
pub spec fn are_ends(ends: [u16], text: [u8], origin: Int, size: Int) -> Bool {
  0 <= size <= text.size
    and (every line in 0..ends.size {
      origin <= line_start(ends, line, origin) <= ends[line] < origin + size
        and text[ends[line] - origin] == '\n'
        and has_no_newline(text, line_start(ends, line, origin) - origin, ends[line] - origin)
    })
    and has_no_newline(text, line_start(ends, ends.size, origin) - origin, size)
}

pub spec fn high_bytes_in(text: [u8]) -> Int { text.count(byte => byte >= 128) }

// The places count from `origin`, which stands for the text's first byte.
pub simd fn Ends.find(edit self, text: [u8], origin: Size = 0) {
  require origin + text.size <= 1 << 16
  claim never panics
  claim are_ends(@all(), text, origin, text.size)
  claim @high_bytes == high_bytes_in(text)

  var places = @places.take(), count: Size = 0, high_bytes = 0, at: Size = 0
  @count = 0
  while at + 64 <= text.size {
    invariant are_ends(places[..count], text, origin, at)
    invariant high_bytes == high_bytes_in(text[..at])

    high_bytes += add_ends(text[at..at + 64], origin + at, edit places, edit count)
    at += 64
  }

  var last = [u8(0); 64]
  last[..text.size - at].copy_from(text[at..])
  high_bytes += add_ends(last, origin + at, edit places, edit count)
  prove last[..text.size - at] == text[at..]
  prove high_bytes_in(last) == high_bytes_in(text[at..])

  @places = places
  @count = count
  @high_bytes = high_bytes
}

// Returns how many of the block's bytes aren't ASCII.
inline fn add_ends(block: [u8], at: Size, edit places: List<u16>, edit count: Size) -> Int {
  require block.size == 64
  proved require count <= places.size and count <= 1 << 16
  proved require every k in 0..64 { block[k] != '\n' or at + k < 1 << 16 }
  claim never panics
  claim old count <= count <= places.size and count <= old count + 64
  claim places[..old count] == (old places)[..old count]
  claim are_ends(places[old count..count], block, at, 64)
  claim result == high_bytes_in(block)

  if places.size < count + 64 { places.grow_by(256, 0) }
  var newlines = masks.bitmask_x64(k => block[k] == '\n')
  found = newlines.count_ones()

  // Storing a few places whether they're wanted or not saves a branch that can't be predicted. It's
  // only the unwanted ones that can wrap.
  edit next = places[count..count + 64]
  spec var from = 0
  for k in 0..4 {
    invariant is_partway(next, min(k, found), block, at, from, newlines)
    invariant newlines.count_ones() == max(found - k, 0)

    spec before = next[..]
    next[k] = u16.wrap(at + masks.first_set_bit(newlines))
    proof one_bit_fewer(newlines)
    proof if k < found { takes_next(before, next, k, block, at, from, newlines) }
    prove if k >= found { next[..found] == before[..found] }
    spec from = if k < found { masks.first_set_bit(newlines) + 1 } else { from }
    newlines = masks.clear_first_set_bit(newlines)
  }

  if found > 4 {
    for k in 4..found {
      invariant is_partway(next, k, block, at, from, newlines)
      invariant newlines.count_ones() == found - k

      proof one_bit_fewer(newlines)
      spec before = next[..]
      next[k] = u16(at + masks.first_set_bit(newlines))
      proof takes_next(before, next, k, block, at, from, newlines)
      spec from = masks.first_set_bit(newlines) + 1
      newlines = masks.clear_first_set_bit(newlines)
    }
  }

  proof one_bit_fewer(newlines)
  prove newlines == 0
  prove are_ends(next[..found], block, at, 64)
  count += found
  high = masks.bitmask_x64(k => block[k] >= 128)
  proof counts_high_bytes(block, high, 0)
  high.count_ones()
}

// The place of the first tab at or after `from`, or else `end`.
pub inline fn find_tab(text: [u8], from: Size, end: Size) -> Size {
  require from <= end, end + 32 <= text.size
  claim never panics
  claim from <= result <= end and (result == end or text[result] == '\t')
  claim every at in from..result { text[at] != '\t' }

  block = text[from..from + 32]
  tabs = masks.bitmask_x32(k => block[k] == '\t')
  if tabs == 0 { return from + text[from..end].find_or_end('\t') }
  min(from + tabs.trailing_zeros(), end)
}

const ones_then_zeros: [u8; 48] = first_half_set()

fn first_half_set() -> [u8; 48] {
  var bytes = [u8(0); 48]
  bytes[..24].fill(255)
  bytes
}

pub spec fn byte_or_zero(name: [u8], at: Int) -> u8 {
  if 0 <= at < name.size { name[at] } else { 0 }
}

// Eight bytes of a name that's followed by zeros.
pub spec fn eight_of(name: [u8], at: Int) -> [u8] {
  [
    byte_or_zero(name, at),
    byte_or_zero(name, at + 1),
    byte_or_zero(name, at + 2),
    byte_or_zero(name, at + 3),
    byte_or_zero(name, at + 4),
    byte_or_zero(name, at + 5),
    byte_or_zero(name, at + 6),
    byte_or_zero(name, at + 7),
  ]
}

// Word 0, 1 or 2 of the field of this size at `at`, with zeros after the field's end.
pub inline fn word(text: [u8], at: Size, size: Size, index: Size) -> u64 {
  require index < 3, at + 24 <= text.size
  claim never panics
  claim if at + size <= text.size {
    result == eight_of(text[at..at + size], 8 * index).load_le64(0)
  }

  proof masks_field(text, at, size, index)
  text.load_le64(at + 8 * index) & ones_then_zeros.load_le64(24 - min(size, 24) + 8 * index)
}

// The first 16 bytes of a name, as numbers that sort as the bytes do.
pub data Prefix { high: u64, low: u64 }

pub const prefix_size = 16

pub spec fn Prefix.is_of(self, name: [u8]) -> Bool {
  opaque

  @high == big_endian(eight_of(name, 0)) and @low == big_endian(eight_of(name, 8))
}

// Names are in the order of their prefixes, unless those are the same.
pub proof fn prefixes_sort(one: Prefix, one_name: [u8], other: Prefix, other_name: [u8]) {
  require one.is_of(one_name), other.is_of(other_name)
  claim if one == other {
    true
  } else {
    one_name != other_name and one.is_before(other) == one_name.less(other_name)
  }

  big_endian_order(eight_of(one_name, 0), eight_of(other_name, 0))
  big_endian_order(eight_of(one_name, 8), eight_of(other_name, 8))
  if one.high != other.high { eights_sort(one_name, other_name, 0) }
}

pub inline fn prefix(text: [u8], at: Size, size: Size) -> Prefix {
  require at + 24 <= text.size
  claim never panics
  claim if at + size <= text.size { result.is_of(text[at..at + size]) }

  proof if at + size <= text.size {
    loads_64(eight_of(text[at..at + size], 0), 0)
    loads_64(eight_of(text[at..at + size], 8), 0)
  }

  Prefix { high: word(text, at, size, 0).swap_bytes(), low: word(text, at, size, 1).swap_bytes() }
}

pub inline fn Prefix.is_before(self, other: Prefix) -> Bool {
  (@high < other.high) | ((@high == other.high) & (@low < other.low))
}

pub fn padded(text: [u8]) -> List<u8> { concat([text, [u8(0); padding]]) }
