part of lines

// The newlines before `from` have been stored, and `left` has a bit for each of the others.
spec fn is_partway(next: [u16], stored: Int, block: [u8], at: Int, from: Int, left: u64) -> Bool {
  block.size == 64
    and 0 <= stored <= next.size
    and 0 <= from <= 64
    and are_ends(next[..stored], block, at, from)
    and line_start(next[..stored], stored, at) == at + from
    and every k in 0..64 { has_bit(left, k) == (k >= from and block[k] == '\n') }
}

proof fn takes_next(
  before: [u16],
  next: [u16],
  stored: Int,
  block: [u8],
  at: Int,
  from: Int,
  left: u64,
) {
  require is_partway(before, stored, block, at, from, left), left != 0
  require stored < next.size,
    next[..stored] == before[..stored],
    next[stored] == at + masks.first_set_bit(left)
  claim is_partway(
    next,
    stored + 1,
    block,
    at,
    masks.first_set_bit(left) + 1,
    masks.clear_first_set_bit(left),
  )

  prove every line in 0..stored + 1 {
    line_start(next[..stored + 1], line, at) == line_start(before[..stored], line, at)
  }

  prove has_no_newline(block, from, masks.first_set_bit(left))
}

proof fn one_bit_fewer(mask: u64) {
  claim (mask.count_ones() == 0) == (mask == 0)
  claim masks.clear_first_set_bit(mask).count_ones() == max(mask.count_ones() - 1, 0)
}

proof fn counts_high_bytes(block: [u8], mask: u64, from: Int) {
  require block.size == 64,
    0 <= from < 64,
    every k in 0..64 { has_bit(mask, k) == (block[k] >= 128) }
  decreases 64 - from
  claim (mask >> from).count_ones() == high_bytes_in(block[from..])

  if from < 63 {
    counts_high_bytes(block, mask, from + 1)
    prove (mask >> from) >> 1 == mask >> (from + 1)
  }
}

proof fn masks_field(text: [u8], at: Size, size: Size, index: Size) {
  require index < 3, at + 24 <= text.size
  claim if at + size <= text.size {
    text.load_le64(at + 8 * index) & ones_then_zeros.load_le64(24 - min(size, 24) + 8 * index)
      == eight_of(text[at..at + size], 8 * index).load_le64(0)
  }

  if at + size <= text.size {
    spec kept = ones_then_zeros[24 - min(size, 24) + 8 * index..]
    spec name = text[at..at + size]

    loads_and(
      text,
      at + 8 * index,
      ones_then_zeros,
      24 - min(size, 24) + 8 * index,
      eight_of(name, 8 * index),
    )
  }
}

proof fn loads_and(one: [u8], i: Int, other: [u8], j: Int, both: [u8]) {
  require 0 <= i, i + 8 <= one.size, 0 <= j, j + 8 <= other.size, both.size == 8
  require every k in 0..8 { both[k] == one[i + k] & other[j + k] }
  claim one.load_le64(i) & other.load_le64(j) == both.load_le64(0) by bits
}

proof fn eights_sort(one: [u8], other: [u8], at: Int) {
  require 0 <= at, every k in 0..at { byte_or_zero(one, k) == byte_or_zero(other, k) }
  require eight_of(one, at) != eight_of(other, at)
  claim eight_of(one, at).less(eight_of(other, at)) == one.less(other)

  spec (a, b) = (eight_of(one, at), eight_of(other, at))

  spec same = a.common_prefix(b).size

  first_difference_sorts(one, other, at + same)
}

proof fn first_difference_sorts(one: [u8], other: [u8], at: Int) {
  require 0 <= at, every k in 0..at { byte_or_zero(one, k) == byte_or_zero(other, k) }
  require byte_or_zero(one, at) != byte_or_zero(other, at)
  claim one.less(other) == (byte_or_zero(one, at) < byte_or_zero(other, at))
}
