// Finds the crossings near one leg of an outline, in order of their distance from its start. That's
// about the order in which a runner gets to them, so one sweep over them does most of the work.
import masks
import cpu/simd512
import ./geometry { Point, greater, lesser }
import ./network { Crossing, Hub, Network, band_height, bin_width, endless, padding, short_link }

// Returns the squared gap from (x, y) to a segment from the origin, whose direction is a unit
// vector.
pub inline fn gap_to(x: F64, y: F64, east: F64, south: F64, length: F64) -> F64 {
  along = x.mul_add(east, y * south)
  nearest = lesser(greater(along, 0.0), length)
  nearest.mul_add(along.mul_add(-2.0, nearest), x.mul_add(x, y * y))
}

pub data Leg { from: Point, to: Point, east: F64, south: F64, length: F64 }

pub inline fn Leg.of(from: Point, to: Point) -> Leg {
  line = to - from
  length = line.length()
  if length < 1e-100 { return Leg { from, to, east: 0.0, south: 0.0, length } }
  Leg { from, to, east: line.x / length, south: line.y / length, length }
}

pub inline fn Leg.gap(self, x: F64, y: F64) -> F64 {
  greater(gap_to(x - @from.x, y - @from.y, @east, @south, @length), 0.0)
}

// Distances are only told apart this finely.
const rings = 32

pub data Near { crossing: Crossing, gap: F64 }

// Scratch space, whose lists only grow.
pub type Finder {
  // The crossings in a box around the leg, and their squared gaps to it.
  crossings: List<Crossing>,
  gaps: List<F64>,
  keys: List<u32>,  // for those in reach: their place in those lists times `rings`, plus their ring
  ranks: List<u32>,  // and how many of their ring came before them
  sorted: List<Near>,
}

pub fn Finder.new() -> Finder {
  Finder { crossings: [], gaps: [], keys: [], ranks: [], sorted: [] }
}

// For each byte, the positions of its set bits.
const set_bits: List<[u8; 8]> = List.filled_by(256, byte => {
  var positions = [u8(0); 8], count = 0
  for bit in 0..8 {
    if (byte >> bit) & 1 == 1 {
      positions[count] = u8(bit)
      count += 1
    }
  }

  positions
})

// Returns the crossings whose squared gap to the leg is at most `limit`.
// This is only fast in a `simd fn`.
pub inline fn Finder.crossings_near(
  edit self,
  network: Network,
  leg: Leg,
  limit: F64,
) -> edit [Near] {
  radius = limit.sqrt() + 0.01
  top = part_at(lesser(leg.from.y, leg.to.y) - radius, band_height, network.bands)
  bottom = part_at(greater(leg.from.y, leg.to.y) + radius, band_height, network.bands)
  left = part_at(lesser(leg.from.x, leg.to.x) - radius, bin_width, network.bins)
  right = part_at(greater(leg.from.x, leg.to.x) + radius, bin_width, network.bins)
  (from_x, from_y) = (F32(leg.from.x), F32(leg.from.y))
  rings_per_cell = F32(rings - 1) / F32(radius + leg.length)

  // Growing the lists inside the loop below would cost it its registers.
  var room: Size = 0
  for band in top..=bottom {
    starts = network.bin_starts[band * network.bins..]
    room += Int(starts[right + 1] - starts[left]) + padding
  }

  if room > @gaps.size { @grow_to(room + 256) }
  var count: Size = 0, place: Size = 0
  for band in top..=bottom {
    first = Int(network.bin_starts[band * network.bins + left])
    end = Int(network.bin_starts[band * network.bins + right + 1])
    for at in first..end by padding {
      (xs, ys) = (network.xs[at..at + padding], network.ys[at..at + padding])
      var gaps = [0.0; padding], keys = [u32(0); padding]
      for k in 0..padding { gaps[k] = leg.gap(F64(xs[k]), F64(ys[k])) }
      for k in 0..padding {
        (x, y) = (xs[k] - from_x, ys[k] - from_y)

        // Adding 2^23 leaves a float's whole part in its last bits.
        ring = x.mul_add(x, y * y).sqrt().mul_add(rings_per_cell, 8_388_608.0).bits() % rings
        keys[k] = ((u32.wrap(place) +% u32(k)) *% rings) | ring
      }

      edit kept = @gaps[place..place + padding]
      for k in 0..padding { kept[k] = gaps[k] }
      @crossings[place..place + padding].copy_from(network.crossings[at..at + padding])

      near = Int(masks.bitmask_x16(k => gaps[k] <= limit)) & ((1 << min(end - at, padding)) - 1)
      for half in 0..2 {
        byte = u8.wrap(near >> (8 * half))
        positions = set_bits[byte]
        var eight = [u32(0); 8], packed = [u32(0); 8]
        for k in 0..8 { eight[k] = keys[8 * half + k] }
        for k in 0..8 { packed[k] = eight[Int(positions[k] & 7)] }
        edit found = @keys[count..count + 8]
        for k in 0..8 { found[k] = packed[k] }
        count += byte.count_ones()
      }

      place += padding
    }
  }

  sort_by_ring(@keys[..count], @crossings, @gaps, edit @ranks[..count], edit @sorted)
  @sorted[..count]
}

// Returns the spokes whose link's squared gap to a spot is at most `limit`, in order.
pub simd fn Finder.spokes_near(edit self, network: Network, spot: Point, limit: F64) -> List<u32> {
  simd512.enable()
  radius = limit.sqrt() + lesser(network.longest_link, short_link) + 0.01
  var spokes = List<u32>()
  for each in @crossings_near(network, Leg.of(spot, spot), radius * radius) {
    add_spokes_near(network.hubs, each.crossing.onto, spot, limit, edit spokes)
  }

  for hub in network.long_hubs { add_spokes_near(network.hubs, hub, spot, limit, edit spokes) }
  spokes.sort()
  spokes.dedup()
  spokes
}

inline fn add_spokes_near(
  hubs: [Hub],
  index: u32,
  spot: Point,
  limit: F64,
  edit spokes: List<u32>,
) {
  hub = hubs[index]
  var near: u64 = 0
  for k in 0..4 {
    gap = gap_to(spot.x - hub.x, spot.y - hub.y, hub.east[k], hub.south[k], hub.length[k])
    near |= u64((gap <= limit) & (hub.length[k] < endless)) << k
  }

  while near != 0 {
    spokes.push(4 * index + u32(masks.first_set_bit(near)))
    near = masks.clear_first_set_bit(near)
  }
}

// Returns which band or bin a position is in, or else the nearest.
inline fn part_at(position: F64, size: Size, count: Size) -> Size {
  (position * (1.0 / F64(size))).to_int_clamped(0, count - 1)
}

fn Finder.grow_to(edit self, size: Size) {
  nowhere = Crossing { from: 0, onto: 0 }
  @crossings.grow_to(size, nowhere)
  @gaps.grow_to(size, 0.0)
  @keys.grow_to(size, 0)
  @ranks.grow_to(size, 0)
  @sorted.grow_to(size, Near { crossing: nowhere, gap: 0.0 })
}

inline fn sort_by_ring(
  keys: [u32],
  crossings: [Crossing],
  gaps: [F64],
  edit ranks: [u32],
  edit sorted: [Near],
) {
  require crossings.size == gaps.size, ranks.size == keys.size

  var starts = [u32(0); rings], total: u32 = 0
  for i, key in keys {
    ranks[i] = starts[key % rings]
    starts[key % rings] = ranks[i] +% 1
  }

  for ring in 0..rings { (starts[ring], total) = (total, total +% starts[ring]) }
  for i, key in keys {
    sorted[starts[key % rings] +% ranks[i]] = Near {
      crossing: crossings[key / rings],
      gap: gaps[key / rings],
    }
  }
}
