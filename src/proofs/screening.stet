// Why the rough score is never above the true one. Counter n of column k is made of bit n of that
// column's byte in each of the sums.
part of screening

spec fn digit(byte: u8, n: Int) -> Int {
  opaque

  claim 0 <= result <= 1
  claim if byte == 0 { result == 0 }

  Int(has_bit(byte, n))
}

spec fn rough_distance(byte: u8, row: Int) -> Int {
  unit * (digit(byte, row) + 2 * digit(byte, row + 4))
}

spec fn byte_at(bytes: [u8], at: Int) -> u8 {
  if 0 <= at < bytes.size { bytes[at] } else { 0 }
}

// Says that a byte's rough distances aren't above those of a cell and the three below it.
spec fn is_floor(byte: u8, distances: [u8], at: Int, width: Int) -> Bool {
  rough_distance(byte, 0) <= byte_at(distances, at)
    and rough_distance(byte, 1) <= byte_at(distances, at + width)
    and rough_distance(byte, 2) <= byte_at(distances, at + 2 * width)
    and rough_distance(byte, 3) <= byte_at(distances, at + 3 * width)
}

spec fn are_floors(bytes: [u8], distances: [u8], width: Int) -> Bool {
  every at, byte in bytes { is_floor(byte, distances, at, width) }
}

proof fn shift_in(below: u8, rough: u8, distances: [u8], at: Int, width: Int) {
  require is_floor(below, distances, at + width, width)
  require rough == 0
    or (rough == 0x01 and byte_at(distances, at) >= unit)
    or (rough == 0x10 and byte_at(distances, at) >= 2 * unit)
    or (rough == 0x11 and byte_at(distances, at) >= 3 * unit)
  claim is_floor(((below +% below) & 0xee) | rough, distances, at, width)
}

spec fn counter(sums: [Bits; counter_bits], k: Int, n: Int) -> Int {
  require 0 <= k < block_width

  digit(sums[0][k], n)
    + 2 * digit(sums[1][k], n)
    + 4 * digit(sums[2][k], n)
    + 8 * digit(sums[3][k], n)
    + 16 * digit(sums[4][k], n)
    + 32 * digit(sums[5][k], n)
    + 64 * digit(sums[6][k], n)
    + 128 * digit(sums[7][k], n)
}

spec fn total(sums: [Bits; counter_bits], overflow: Bits, k: Int, n: Int) -> Int {
  require 0 <= k < block_width

  counter(sums, k, n) + 256 * digit(overflow[k], n)
}

// What some points should add to a counter.
spec fn tally(bytes: [u8], offsets: [u32], k: Int, n: Int) -> Int {
  opaque

  claim if offsets.size == 0 { result == 0 }

  offsets.sum(offset => digit(byte_at(bytes, offset + k), n))
}

proof fn tallies_join(bytes: [u8], offsets: [u32], first: Int, middle: Int, end: Int) {
  require 0 <= first <= middle <= end <= offsets.size
  claim every k in 0..block_width {
    every n in 0..8 {
      tally(bytes, offsets[first..end], k, n)
        == tally(bytes, offsets[first..middle], k, n) + tally(bytes, offsets[middle..end], k, n)
    }
  }
}

proof fn tally_of_one_more(bytes: [u8], offsets: [u32], done: Int) {
  require 0 <= done < offsets.size
  claim every k in 0..block_width {
    every n in 0..8 {
      tally(bytes, offsets[..done + 1], k, n)
        == tally(bytes, offsets[..done], k, n) + digit(byte_at(bytes, offsets[done] + k), n)
    }
  }
}

proof fn tally_of_four(bytes: [u8], offsets: [u32]) {
  require offsets.size == 4
  claim every k in 0..block_width {
    every n in 0..8 {
      tally(bytes, offsets, k, n)
        == digit(byte_at(bytes, offsets[0] + k), n)
          + digit(byte_at(bytes, offsets[1] + k), n)
          + digit(byte_at(bytes, offsets[2] + k), n)
          + digit(byte_at(bytes, offsets[3] + k), n)
    }
  }

  tally_of_one_more(bytes, offsets, 0)
  tally_of_one_more(bytes, offsets, 2)
}

// Says that the points went into the counters, apart from carries that are each worth `weight`.
spec fn has_added(
  before: [Bits; counter_bits],
  after: [Bits; counter_bits],
  carry: Bits,
  weight: Int,
  bytes: [u8],
  offsets: [u32],
) -> Bool {
  every k in 0..block_width {
    every n in 0..8 {
      counter(after, k, n) + weight * digit(carry[k], n)
        == counter(before, k, n) + tally(bytes, offsets, k, n)
    }
  }
}

// Says that no counter has gained more than the points should add.
spec fn has_counted(
  before: [Bits; counter_bits],
  after: [Bits; counter_bits],
  overflow: Bits,
  bytes: [u8],
  offsets: [u32],
) -> Bool {
  every k in 0..block_width {
    every n in 0..8 {
      total(after, overflow, k, n) <= counter(before, k, n) + tally(bytes, offsets, k, n)
    }
  }
}

spec fn is_full_sum(sum: u8, carry: u8, a: u8, b: u8, c: u8) -> Bool {
  every n in 0..8 {
    digit(sum, n) + 2 * digit(carry, n) == digit(a, n) + digit(b, n) + digit(c, n)
  }
}

proof fn full_adder(a: u8, b: u8, c: u8) {
  claim is_full_sum(a ^ b ^ c, majority(a, b, c), a, b, c) by bits
  claim is_full_sum(a ^ b, a & b, a, b, 0) by bits
}

// What a carry is worth at one of a counter's bits.
spec fn worth(carry: u8, n: Int, bit: Int) -> Int {
  require 0 <= bit <= counter_bits

  if digit(carry, n) == 1 { 1 << bit } else { 0 }
}

spec fn is_worth_same(
  sums: [Bits; counter_bits],
  carry: Bits,
  bit: Int,
  others: [Bits; counter_bits],
  other_carry: Bits,
  other_bit: Int,
) -> Bool {
  require 0 <= bit <= counter_bits, 0 <= other_bit <= counter_bits

  every k in 0..block_width {
    every n in 0..8 {
      counter(sums, k, n) + worth(carry[k], n, bit)
        == counter(others, k, n) + worth(other_carry[k], n, other_bit)
    }
  }
}

proof fn carry_moves_up(
  before: [Bits; counter_bits],
  carried: Bits,
  after: [Bits; counter_bits],
  carry: Bits,
  bit: Int,
) {
  require 0 <= bit < counter_bits
  require every other in 0..counter_bits { other == bit or after[other] == before[other] }
  require every k in 0..block_width {
    is_full_sum(after[bit][k], carry[k], before[bit][k], carried[k], 0)
  }

  claim is_worth_same(after, carry, bit + 1, before, carried, bit)
}

spec fn head_start_byte(head_start: Int, bit: Int) -> u8 {
  require 0 <= bit < counter_bits, 0 <= head_start < 512

  high: u8 = if (head_start >> (bit + 1)) & 1 == 1 { 0xf0 } else { 0 }
  low: u8 = if bit == 0 and head_start & 1 == 1 { 0x0f } else { 0 }
  high | low
}

proof fn head_start_digits(head_start: Int, bit: Int, row: Int) {
  require 0 <= bit < counter_bits, 0 <= head_start < 512, 0 <= row < block_height
  claim digit(head_start_byte(head_start, bit), row)
    == if bit == 0 { head_start & 1 } else { 0 } by bits
  claim digit(head_start_byte(head_start, bit), row + 4) == (head_start >> (bit + 1)) & 1 by bits
}

proof fn counters_start_at(head_start: Int, start: [Bits; counter_bits], k: Int) {
  require 0 <= head_start < 512, 0 <= k < block_width
  require every bit in 0..counter_bits { start[bit][k] == head_start_byte(head_start, bit) }
  claim every row in 0..block_height {
    counter(start, k, row) + 2 * counter(start, k, row + 4) == head_start
  }

  prove head_start
    == (head_start & 1)
      + 2 * ((head_start >> 1) & 1)
      + 4 * ((head_start >> 2) & 1)
      + 8 * ((head_start >> 3) & 1)
      + 16 * ((head_start >> 4) & 1)
      + 32 * ((head_start >> 5) & 1)
      + 64 * ((head_start >> 6) & 1)
      + 128 * ((head_start >> 7) & 1)
      + 256 * ((head_start >> 8) & 1) by bits
  prove every row in 0..block_height {
    counter(start, k, row) + 2 * counter(start, k, row + 4) == head_start
  } by {
    head_start_digits(head_start, 0, row)
    head_start_digits(head_start, 2, row)
    head_start_digits(head_start, 3, row)
  }
}

// The carry into a bit, when the low counters are added to twice the high ones.
spec fn carry_into(sums: [Bits; counter_bits], k: Int, bit: Int) -> u8 {
  require 0 <= k < block_width, 1 <= bit <= counter_bits

  if bit == 1 {
    0
  } else {
    majority(sums[bit - 1][k], sums[bit - 2][k] >> 4, carry_into(sums, k, bit - 1))
  }
}

spec fn verdict(sums: [Bits; counter_bits], overflow: Bits, k: Int) -> u8 {
  require 0 <= k < block_width

  last = majority(overflow[k], sums[counter_bits - 1][k] >> 4, carry_into(sums, k, counter_bits))
  ~(last | (overflow[k] >> 4)) & 0x0f
}

proof fn carry_needs_two(low: u8, high: u8, carry: u8, row: Int) {
  require 0 <= row < block_height
  claim 2 * digit(majority(low, high >> 4, carry), row)
    <= digit(low, row) + digit(high, row + 4) + digit(carry, row) by bits
}

proof fn refusal_needs_carry(overflow: u8, high: u8, carry: u8, row: Int) {
  require 0 <= row < block_height
  claim has_bit(~(majority(overflow, high >> 4, carry) | (overflow >> 4)) & 0x0f, row)
    or digit(overflow, row + 4) == 1
    or digit(overflow, row) + digit(high, row + 4) + digit(carry, row) >= 2 by bits
}

proof fn carry_is_earned(sums: [Bits; counter_bits], k: Int, row: Int, bit: Int) {
  require 0 <= k < block_width, 0 <= row < block_height, 1 <= bit < counter_bits
  claim 2 * digit(carry_into(sums, k, bit + 1), row)
    <= digit(sums[bit][k], row)
      + digit(sums[bit - 1][k], row + 4)
      + digit(carry_into(sums, k, bit), row)

  carry_needs_two(sums[bit][k], sums[bit - 1][k], carry_into(sums, k, bit), row)
}

spec fn is_fair_verdict(sums: [Bits; counter_bits], overflow: Bits, k: Int, row: Int) -> Bool {
  require 0 <= k < block_width

  has_bit(verdict(sums, overflow, k), row)
    or total(sums, overflow, k, row) + 2 * total(sums, overflow, k, row + 4) >= 2 << counter_bits
}

proof fn verdicts_are_right(sums: [Bits; counter_bits], overflow: Bits) {
  claim every k in 0..block_width {
    every row in 0..block_height { is_fair_verdict(sums, overflow, k, row) }
  } by {
    carry_is_earned(sums, k, row, 1)
    carry_is_earned(sums, k, row, 2)
    carry_is_earned(sums, k, row, 3)
    carry_is_earned(sums, k, row, 4)
    carry_is_earned(sums, k, row, 5)
    carry_is_earned(sums, k, row, 6)
    carry_is_earned(sums, k, row, 7)
    refusal_needs_carry(overflow[k], sums[7][k], carry_into(sums, k, 8), row)
  }
}

// Says that the rough score in a column and a row of the block at (x, y) is too much for the
// hurdle.
pub spec fn Screen.overflows(
  self,
  stencil: Stencil,
  hurdle: Hurdle,
  x: Int,
  y: Int,
  k: Int,
  row: Int,
) -> Bool {
  opaque

  start = y * @width + x
  end = start + stencil.last_offset + block_width
  if not (0 <= start and end <= @bytes.size and 0 <= k < block_width and 0 <= row < block_height) {
    return false
  }

  low = counter(hurdle.start, k, row) + tally(@bytes[start..end], stencil.offsets, k, row)
  high = counter(hurdle.start, k, row + 4) + tally(@bytes[start..end], stencil.offsets, k, row + 4)
  low + 2 * high >= 2 << counter_bits
}

proof fn rough_sum_is_lower(
  bytes: [u8],
  distances: [u8],
  offsets: [u32],
  corner: Int,
  k: Int,
  row: Int,
) {
  require every offset in offsets {
    rough_distance(byte_at(bytes, offset + k), row) <= distance_at(distances, corner + offset)
  }

  claim unit * (tally(bytes, offsets, k, row) + 2 * tally(bytes, offsets, k, row + 4))
    <= offsets.sum(offset => distance_at(distances, corner + offset))

  if offsets.size > 0 {
    rough_sum_is_lower(bytes, distances, offsets[..offsets.size - 1], corner, k, row)
  }
}
