part of lines

proof fn ends_join(
  earlier: [u16],
  later: [u16],
  text: [u8],
  block: [u8],
  origin: Int,
  at: Int,
  size: Int,
) {
  require block.size == 64, 0 <= at, 0 <= size <= 64, at + size <= text.size
  require block[..size] == text[at..at + size], every k in size..64 { block[k] != '\n' }
  require are_ends(earlier, text, origin, at), are_ends(later, block, origin + at, 64)
  claim are_ends(earlier + later, text, origin, at + size)

  spec all = earlier + later
  prove every p in at..at + size { text[p] == block[p - at] }
  prove every line in 0..earlier.size + 1 {
    line_start(all, line, origin) == line_start(earlier, line, origin)
  }

  prove every line in 1..later.size + 1 {
    line_start(all, earlier.size + line, origin) == line_start(later, line, origin + at)
  }

  prove every line in 0..later.size { later[line] < origin + at + size }
  prove every line in 0..later.size {
    has_no_newline(
      text,
      line_start(all, earlier.size + line, origin) - origin,
      later[line] - origin,
    )
  } by {
    cases line == 0
  }

  prove every line in 0..all.size {
    origin <= line_start(all, line, origin) <= all[line] < origin + at + size
      and text[all[line] - origin] == '\n'
      and has_no_newline(text, line_start(all, line, origin) - origin, all[line] - origin)
  } by {
    cases line < earlier.size
    prove if line >= earlier.size { all[line] == later[line - earlier.size] }
  }

  prove has_no_newline(text, line_start(all, all.size, origin) - origin, at + size) by {
    cases later.size == 0
  }
}

// The newlines before `from` have been stored, and `left` has a bit for each of the others.
spec fn is_partway(next: [u16], stored: Int, block: [u8], at: Int, from: Int, left: u64) -> Bool {
  block.size == 64
    and 0 <= stored <= next.size
    and 0 <= from <= 64
    and are_ends(next[..stored], block, at, from)
    and line_start(next[..stored], stored, at) == at + from
    and every k in 0..64 { has_bit(left, k) == (k >= from and block[k] == '\n') }
}

proof fn takes_next(
  before: [u16],
  next: [u16],
  stored: Int,
  block: [u8],
  at: Int,
  from: Int,
  left: u64,
) {
  require is_partway(before, stored, block, at, from, left), left != 0
  require stored < next.size,
    next[..stored] == before[..stored],
    next[stored] == at + masks.first_set_bit(left)
  claim is_partway(
    next,
    stored + 1,
    block,
    at,
    masks.first_set_bit(left) + 1,
    masks.clear_first_set_bit(left),
  )

  prove every line in 0..stored + 1 {
    line_start(next[..stored + 1], line, at) == line_start(before[..stored], line, at)
  }

  prove has_no_newline(block, from, masks.first_set_bit(left))
}

proof fn one_bit_fewer(mask: u64) {
  claim (mask.count_ones() == 0) == (mask == 0)
  claim masks.clear_first_set_bit(mask).count_ones() == max(mask.count_ones() - 1, 0)
}

proof fn counts_high_bytes(block: [u8], mask: u64, from: Int) {
  require block.size == 64,
    0 <= from < 64,
    every k in 0..64 { has_bit(mask, k) == (block[k] >= 128) }
  decreases 64 - from
  claim (mask >> from).count_ones() == high_bytes_in(block[from..])

  lowest_bit_counts(mask >> from)
  prove has_bit(mask, from) == (block[from] >= 128)
  if from < 63 {
    counts_high_bytes(block, mask, from + 1)
    prove (mask >> from) >> 1 == mask >> (from + 1)
  }

  prove block[from..] == [block[from]] + block[from + 1..]
}

proof fn lowest_bit_counts(mask: u64) {
  claim mask.count_ones() == (mask >> 1).count_ones() + (mask & 1)
}

proof fn masks_field(text: [u8], at: Size, size: Size, index: Size) {
  require index < 3, at + 24 <= text.size
  claim if at + size <= text.size {
    text.load_le64(at + 8 * index) & ones_then_zeros.load_le64(24 - min(size, 24) + 8 * index)
      == eight_of(text[at..at + size], 8 * index).load_le64(0)
  }

  if at + size <= text.size {
    spec kept = ones_then_zeros[24 - min(size, 24) + 8 * index..]
    spec name = text[at..at + size]
    prove every k in 0..48 {
      ones_then_zeros[k] == if k < 24 { 255 } else { 0 }
    } by {
      cases k
    }

    prove every k in 0..8 {
      eight_of(name, 8 * index)[k] == byte_or_zero(name, 8 * index + k)
    } by {
      cases k
    }

    prove every k in 0..8 {
      byte_or_zero(name, 8 * index + k)
        == text[at + 8 * index + k] & ones_then_zeros[24 - min(size, 24) + 8 * index + k]
    }

    loads_and(
      text,
      at + 8 * index,
      ones_then_zeros,
      24 - min(size, 24) + 8 * index,
      eight_of(name, 8 * index),
    )
  }
}

proof fn loads_and(one: [u8], i: Int, other: [u8], j: Int, both: [u8]) {
  require 0 <= i, i + 8 <= one.size, 0 <= j, j + 8 <= other.size, both.size == 8
  require every k in 0..8 { both[k] == one[i + k] & other[j + k] }
  claim one.load_le64(i) & other.load_le64(j) == both.load_le64(0) by bits
}

proof fn eights_sort(one: [u8], other: [u8], at: Int) {
  require 0 <= at, every k in 0..at { byte_or_zero(one, k) == byte_or_zero(other, k) }
  require eight_of(one, at) != eight_of(other, at)
  claim eight_of(one, at).less(eight_of(other, at)) == one.less(other)

  spec (a, b) = (eight_of(one, at), eight_of(other, at))
  prove every k in 0..8 {
    a[k] == byte_or_zero(one, at + k) and b[k] == byte_or_zero(other, at + k)
  } by {
    cases k
  }

  spec same = a.common_prefix(b).size
  prove same < 8
  less_past(a, b, same)
  prove every k in 0..at + same { byte_or_zero(one, k) == byte_or_zero(other, k) } by {
    prove if k >= at { a[k - at] == b[k - at] }
  }

  first_difference_sorts(one, other, at + same)
}

proof fn first_difference_sorts(one: [u8], other: [u8], at: Int) {
  require 0 <= at, every k in 0..at { byte_or_zero(one, k) == byte_or_zero(other, k) }
  require byte_or_zero(one, at) != byte_or_zero(other, at)
  claim one.less(other) == (byte_or_zero(one, at) < byte_or_zero(other, at))

  spec shared = min(at, min(one.size, other.size))
  prove every k in 0..shared { one[k] == other[k] } by {
    prove byte_or_zero(one, k) == byte_or_zero(other, k)
  }

  less_past(one, other, shared)
}
