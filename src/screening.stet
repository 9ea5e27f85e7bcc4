// Rules out most placements with a rough score, which is never above the true one. It adds up the
// same distances, but rounded down to 0, 3, 6 or 9. Those fit in two bits, so a vector holds them
// for 256 neighboring placements, and they're added as a circuit would add them, a bit at a time.
import ./field { Field }
import ./scoring { Stencil }

// A block of placements is this many columns by this many rows.
pub const block_width = 64
pub const block_height = 4

// A rough distance counts in these.
const unit = 3

// A byte for each column of a block. Its low four bits are about the block's rows, and so are its
// high four, which count double.
type Bits = [u8; block_width]

// Each cell's byte has the rough distances of that cell and the three below it.
pub type Screen { width: Size, bytes: List<u8> }

pub fn Screen.of(field: Field) -> Screen {
  var bytes = List.filled(field.distances.size, u8(0))
  band = 64 * field.width
  bytes[..field.width * field.height].parallel_chunks(band, (first, edit rows) => {
    pack_rows(field.distances[first..field.width * field.height], field.width, edit rows)
  })

  Screen { width: field.width, bytes }
}

simd fn pack_rows(distances: [u8], width: Size, edit bytes: [u8]) {
  var below = List.filled(width, u8(0))
  for y in reverse 0..min(bytes.size / width + block_height - 1, distances.size / width) {
    row = distances.chunk(y, width)
    for x in 0..width {
      rough: u8 = if row[x] >= 3 * unit {
        0x11
      } else if row[x] >= 2 * unit {
        0x10
      } else if row[x] >= unit {
        0x01
      } else {
        0
      }

      below[x] = ((below[x] +% below[x]) & 0xee) | rough
    }

    if y * width < bytes.size { bytes.chunk(y, width).copy_from(below) }
  }
}

// The counters are this many bits wide.
const counter_bits = 8

// The highest cutoff that a screen can apply.
pub const highest_cutoff = unit * (2 << counter_bits) - 1

// What the counters start from, so that they overflow just if a rough score is above the cutoff.
pub type Hurdle { start: [Bits; counter_bits] }

pub fn Hurdle.of(cutoff: Size) -> Hurdle {
  require cutoff <= highest_cutoff

  head_start = (2 << counter_bits) - 1 - cutoff / unit
  var start = [[u8(0); block_width]; counter_bits]
  for bit in 0..counter_bits {
    high: u8 = if (head_start >> (bit + 1)) & 1 == 1 { 0xf0 } else { 0 }
    low: u8 = if bit == 0 and head_start & 1 == 1 { 0x0f } else { 0 }
    start[bit] = [high | low; block_width]
  }

  Hurdle { start }
}

// Screens the block of placements whose first is (x, y). In the byte for each column, bit n is set
// unless the score in row n is surely above the cutoff. This is only fast in a `simd fn`.
pub inline fn Screen.passes(self, stencil: Stencil, hurdle: Hurdle, x: Size, y: Size) -> Bits {
  start = y * @width + x
  bytes = @bytes[start..start + stencil.last_offset + block_width]
  offsets = stencil.offsets[..]
  var sums = hurdle.start, overflow = [u8(0); block_width], done = 0
  while done + 16 <= offsets.size {
    carry = add_sixteen(edit sums, bytes, offsets[done..done + 16])
    carry_on(edit sums, edit overflow, 4, carry)
    done += 16
  }

  while done + 4 <= offsets.size {
    carry = add_four(edit sums, bytes, offsets[done..done + 4], 0)
    carry_on(edit sums, edit overflow, 2, carry)
    done += 4
  }

  for offset in offsets[done..] { carry_on(edit sums, edit overflow, 0, load(bytes, offset)) }

  // Add the low counters to twice the high ones, and keep just the last carry. A low counter can
  // only overflow once, so that's its top bit.
  var carry = [u8(0); block_width], passes = [u8(0); block_width]
  for bit in 1..counter_bits {
    for k in 0..block_width {
      carry[k] = majority(sums[bit][k], sums[bit - 1][k] >> 4, carry[k])
    }
  }

  for k in 0..block_width {
    last = majority(overflow[k], sums[counter_bits - 1][k] >> 4, carry[k])
    passes[k] = ~(last | (overflow[k] >> 4)) & 0x0f
  }

  passes
}

inline fn majority(a: u8, b: u8, c: u8) -> u8 { (a & b) | (c & (a ^ b)) }

inline fn load(bytes: [u8], offset: u32) -> Bits {
  require Int(offset) + block_width <= bytes.size

  var bits = [u8(0); block_width]
  for k in 0..block_width { bits[k] = bytes[Int(offset) + k] }
  bits
}

// Adds two more bits to one bit of each counter, and returns the carries.
inline fn add(edit sum: Bits, a: Bits, b: Bits) -> Bits {
  var carry = [u8(0); block_width]
  for k in 0..block_width {
    carry[k] = majority(sum[k], a[k], b[k])
    sum[k] = sum[k] ^ a[k] ^ b[k]
  }

  carry
}

// These add that many points to the counters' lowest bits, and return the carries out of those.
inline fn add_four(edit sums: [Bits; counter_bits], bytes: [u8], offsets: [u32], at: Size) -> Bits {
  first = add(edit sums[0], load(bytes, offsets[at]), load(bytes, offsets[at + 1]))
  second = add(edit sums[0], load(bytes, offsets[at + 2]), load(bytes, offsets[at + 3]))
  add(edit sums[1], first, second)
}

inline fn add_eight(
  edit sums: [Bits; counter_bits],
  bytes: [u8],
  offsets: [u32],
  at: Size,
) -> Bits {
  first = add_four(edit sums, bytes, offsets, at)
  second = add_four(edit sums, bytes, offsets, at + 4)
  add(edit sums[2], first, second)
}

inline fn add_sixteen(edit sums: [Bits; counter_bits], bytes: [u8], offsets: [u32]) -> Bits {
  first = add_eight(edit sums, bytes, offsets, 0)
  second = add_eight(edit sums, bytes, offsets, 8)
  add(edit sums[3], first, second)
}

// Adds carries to the counters, at the given bit.
inline fn carry_on(
  edit sums: [Bits; counter_bits],
  edit overflow: Bits,
  lowest: Size,
  carries: Bits,
) {
  var carry = copy carries
  for bit in 0..counter_bits {
    if bit < lowest { continue }
    for k in 0..block_width {
      (sums[bit][k], carry[k]) = (sums[bit][k] ^ carry[k], sums[bit][k] & carry[k])
    }
  }

  for k in 0..block_width { overflow[k] |= carry[k] }
}
