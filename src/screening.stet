// Rules out most placements with a rough score, which is never above the true one. It adds up the
// same distances, but rounded down to 0, 3, 6 or 9. Those fit in two bits, so a vector holds them
// for 256 neighboring placements, and they're added as a circuit would add them, a bit at a time.
part proofs/screening

import ./field { Field }
import ./tile_bounds { TileBounds }
import ./scoring { Stencil, distance_at }

// A block of placements is this many columns by this many rows.
pub const block_width = 64
pub const block_height = 4

// A rough distance counts in these.
const unit = 3

// A byte for each column of a block. Its low four bits are about the block's rows, and so are its
// high four, which count double.
type Bits = [u8; block_width]

// Each cell's byte has the rough distances of that cell and the three below it.
pub type Screen { width: Size, bytes: List<u8>, pub readonly bounds: TileBounds }

pub spec fn Screen.is_of(self, field: Field) -> Bool {
  opaque

  claim if result { @bounds.is_of(field) }

  @width == field.width and are_floors(@bytes, field.distances, @width) and @bounds.is_of(field)
}

pub fn Screen.of(field: Field) -> Screen {
  claim result.is_of(field)

  var bytes = List.filled(field.distances.size, u8(0))
  band = 64 * field.width
  bytes[..field.width * field.height].parallel_chunks(band, (first, edit rows) => {
    pack_rows(field.distances[first..field.width * field.height], field.width, edit rows)
  })

  Screen { width: field.width, bytes, bounds: TileBounds.of(field) }
}

simd fn pack_rows(distances: [u8], width: Size, edit bytes: [u8]) {
  claim every i, byte in bytes {
    byte == (old bytes)[i] or is_floor(byte, distances, i, width)
  }

  var below = List.filled(width, u8(0))
  for y in reverse 0..min(bytes.size / width + block_height - 1, distances.size / width) {
    invariant every x in 0..width { is_floor(below[x], distances, y * width + x, width) }

    row = distances.chunk(y, width)
    for x in 0..width {
      invariant every i in 0..x { is_floor(below[i], distances, y * width + i, width) }

      rough: u8 = if row[x] >= 3 * unit {
        0x11
      } else if row[x] >= 2 * unit {
        0x10
      } else if row[x] >= unit {
        0x01
      } else {
        0
      }

      proof shift_in(below[x], rough, distances, y * width + x, width)
      below[x] = ((below[x] +% below[x]) & 0xee) | rough
    }

    if y * width < bytes.size { bytes.chunk(y, width).copy_from(below) }
  }
}

// The counters are this many bits wide.
const counter_bits = 8

// The highest cutoff that a screen can apply.
pub const highest_cutoff = unit * (2 << counter_bits) - 1

// What the counters start from, so that they overflow just if a rough score is above the cutoff.
pub type Hurdle { start: [Bits; counter_bits] }

// Says that a rough score up to the cutoff doesn't overflow the counters.
pub spec fn Hurdle.allows(self, cutoff: Int) -> Bool {
  every k in 0..block_width {
    every row in 0..block_height {
      cutoff
        < unit * ((2 << counter_bits) - counter(@start, k, row) - 2 * counter(@start, k, row + 4))
    }
  }
}

pub fn Hurdle.of(cutoff: Size) -> Hurdle {
  require cutoff <= highest_cutoff
  claim result.allows(cutoff)

  head_start = (2 << counter_bits) - 1 - cutoff / unit
  var start = [[u8(0); block_width]; counter_bits]
  for bit in 0..counter_bits {
    high: u8 = if (head_start >> (bit + 1)) & 1 == 1 { 0xf0 } else { 0 }
    low: u8 = if bit == 0 and head_start & 1 == 1 { 0x0f } else { 0 }
    start[bit] = [high | low; block_width]
  }

  prove every k in 0..block_width {
    every row in 0..block_height {
      counter(start, k, row) + 2 * counter(start, k, row + 4) == head_start
    }
  } by {
    counters_start_at(head_start, start, k)
  }

  Hurdle { start }
}

// Screens the block of placements whose first is (x, y). In the byte for each column, bit n is set
// unless the score in row n is surely above the cutoff. This is only fast in a `simd fn`.
pub inline fn Screen.passes(self, stencil: Stencil, hurdle: Hurdle, x: Size, y: Size) -> Bits {
  claim every k in 0..block_width {
    every row in 0..block_height {
      has_bit(result[k], row) or @overflows(stencil, hurdle, x, y, k, row)
    }
  }

  start = y * @width + x
  bytes = @bytes[start..start + stencil.last_offset + block_width]
  var sums = hurdle.start
  overflow = add_all(edit sums, bytes, stencil.offsets)
  within_limit(sums, overflow)
}

// A placement that doesn't pass has a true score above the cutoff.
pub proof fn screen_is_safe(
  screen: Screen,
  field: Field,
  stencil: Stencil,
  hurdle: Hurdle,
  cutoff: Int,
  x: Int,
  y: Int,
  k: Int,
  row: Int,
) {
  require screen.is_of(field),
    hurdle.allows(cutoff),
    screen.overflows(stencil, hurdle, x, y, k, row)
  claim stencil.score(field, x + k, y + row) > cutoff

  start = y * screen.width + x
  bytes = screen.bytes[start..start + stencil.last_offset + block_width]
  corner = (y + row) * field.width + x + k

  rough_sum_is_lower(bytes, field.distances, stencil.offsets, corner, k, row)
}

// Adds every point to the counters, and returns which of them overflowed.
inline fn add_all(edit sums: [Bits; counter_bits], bytes: [u8], offsets: [u32]) -> Bits {
  claim has_counted(old sums, sums, result, bytes, offsets)

  var overflow = [u8(0); block_width], done = 0
  while done + 16 <= offsets.size {
    // No counter is ever above its head start plus the points so far.
    invariant 0 <= done <= offsets.size
      and has_counted(old sums, sums, overflow, bytes, offsets[..done])

    proof tallies_join(bytes, offsets, 0, done, done + 16)
    carry = add_sixteen(edit sums, bytes, offsets[done..done + 16])
    carry_on(edit sums, edit overflow, 4, carry)
    done += 16
  }

  while done + 4 <= offsets.size {
    proof tallies_join(bytes, offsets, 0, done, done + 4)
    carry = add_four(edit sums, bytes, offsets[done..done + 4], 0)
    carry_on(edit sums, edit overflow, 2, carry)
    done += 4
  }

  for i, offset in offsets[done..] {
    invariant has_counted(old sums, sums, overflow, bytes, offsets[..done + i])

    proof tally_of_one_more(bytes, offsets, done + i)
    carry_on(edit sums, edit overflow, 0, load(bytes, offset))
  }

  overflow
}

inline fn within_limit(sums: [Bits; counter_bits], overflow: Bits) -> Bits {
  claim every k in 0..block_width {
    every row in 0..block_height {
      has_bit(result[k], row)
        or total(sums, overflow, k, row) + 2 * total(sums, overflow, k, row + 4)
          >= 2 << counter_bits
    }
  }

  // Add the low counters to twice the high ones, and keep just the last carry. A low counter can
  // only overflow once, so that's its top bit.
  var carry = [u8(0); block_width], passes = [u8(0); block_width]
  for bit in 1..counter_bits {
    invariant every k in 0..block_width { carry[k] == carry_into(sums, k, bit) }

    for k in 0..block_width {
      carry[k] = majority(sums[bit][k], sums[bit - 1][k] >> 4, carry[k])
    }
  }

  for k in 0..block_width {
    last = majority(overflow[k], sums[counter_bits - 1][k] >> 4, carry[k])
    passes[k] = ~(last | (overflow[k] >> 4)) & 0x0f
  }

  proof verdicts_are_right(sums, overflow)
  passes
}

inline fn majority(a: u8, b: u8, c: u8) -> u8 { (a & b) | (c & (a ^ b)) }

inline fn load(bytes: [u8], offset: u32) -> Bits {
  require Int(offset) + block_width <= bytes.size
  claim every k in 0..block_width { result[k] == bytes[offset + k] }

  var bits = [u8(0); block_width]
  for k in 0..block_width { bits[k] = bytes[Int(offset) + k] }
  bits
}

// Adds two more bits to one bit of each counter, and returns the carries.
inline fn add(edit sum: Bits, a: Bits, b: Bits) -> Bits {
  claim every k in 0..block_width { is_full_sum(sum[k], result[k], (old sum)[k], a[k], b[k]) }

  var carry = [u8(0); block_width]
  for k in 0..block_width {
    // In each bit, the sum and twice the carry add up to the three inputs.
    proof full_adder(sum[k], a[k], b[k])
    carry[k] = majority(sum[k], a[k], b[k])
    sum[k] = sum[k] ^ a[k] ^ b[k]
  }

  carry
}

// These add that many points to the counters' lowest bits, and return the carries out of those.
inline fn add_four(edit sums: [Bits; counter_bits], bytes: [u8], offsets: [u32], at: Size) -> Bits {
  claim has_added(old sums, sums, result, 4, bytes, offsets[at..at + 4])

  first = add(edit sums[0], load(bytes, offsets[at]), load(bytes, offsets[at + 1]))
  second = add(edit sums[0], load(bytes, offsets[at + 2]), load(bytes, offsets[at + 3]))
  proof tally_of_four(bytes, offsets[at..at + 4])
  add(edit sums[1], first, second)
}

inline fn add_eight(
  edit sums: [Bits; counter_bits],
  bytes: [u8],
  offsets: [u32],
  at: Size,
) -> Bits {
  claim has_added(old sums, sums, result, 8, bytes, offsets[at..at + 8])

  first = add_four(edit sums, bytes, offsets, at)
  second = add_four(edit sums, bytes, offsets, at + 4)
  proof tallies_join(bytes, offsets, at, at + 4, at + 8)
  add(edit sums[2], first, second)
}

inline fn add_sixteen(edit sums: [Bits; counter_bits], bytes: [u8], offsets: [u32]) -> Bits {
  claim has_added(old sums, sums, result, 16, bytes, offsets[..16])

  first = add_eight(edit sums, bytes, offsets, 0)
  second = add_eight(edit sums, bytes, offsets, 8)
  proof tallies_join(bytes, offsets, 0, 8, 16)
  add(edit sums[3], first, second)
}

// Adds carries to the counters, at the given bit.
inline fn carry_on(
  edit sums: [Bits; counter_bits],
  edit overflow: Bits,
  lowest: Size,
  carries: Bits,
) {
  proved require lowest <= counter_bits
  claim every k in 0..block_width {
    every n in 0..8 {
      total(sums, overflow, k, n)
        <= total(old sums, old overflow, k, n) + worth(carries[k], n, lowest)
    }
  }

  var carry = copy carries
  for bit in 0..counter_bits {
    invariant is_worth_same(sums, carry, max(bit, lowest), old sums, carries, lowest)

    if bit < lowest { continue }
    spec (earlier, carried) = (sums, carry)
    add_carry(edit sums[bit], edit carry)
    proof carry_moves_up(earlier, carried, sums, carry, bit)
  }

  for k in 0..block_width {
    invariant every i in 0..block_width {
      overflow[i] == if i < k { (old overflow)[i] | carry[i] } else { (old overflow)[i] }
    }

    overflow[k] |= carry[k]
  }

  prove every k in 0..block_width {
    every n in 0..8 {
      digit(overflow[k], n) <= digit((old overflow)[k], n) + digit(carry[k], n)
    }
  }
}

inline fn add_carry(edit sum: Bits, edit carry: Bits) {
  claim every k in 0..block_width {
    is_full_sum(sum[k], carry[k], (old sum)[k], (old carry)[k], 0)
  }

  for k in 0..block_width {
    proof full_adder(sum[k], carry[k], 0)
    (sum[k], carry[k]) = (sum[k] ^ carry[k], sum[k] & carry[k])
  }
}
