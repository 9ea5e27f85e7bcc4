// The straight distance between two cells, to the nearest nanometer.
part proofs/lengths

import ./cells { Cell, Scale }

// A route adds up its pieces' rounding, so their lengths are far finer than the meters it prints.
pub const meter = 1_000_000_000
pub type Nanometers = Int where 0 <= it <= 2_000_000 * meter

// Says that `length` is the straight distance between two cells, to the nearest nanometer.
pub spec fn is_distance(length: Int, from: Cell, to: Cell, meters_per_cell: Int) -> Bool {
  east = (to.x - from.x) * meters_per_cell * meter
  south = (to.y - from.y) * meters_per_cell * meter
  is_nearest_root(length, east * east + south * south)
}

spec fn is_nearest_root(root: Int, square: Int) -> Bool {
  (root == 0 or (2 * root - 1) * (2 * root - 1) <= 4 * square)
    and 4 * square <= (2 * root + 1) * (2 * root + 1)
}

fn hypotenuse(east: Int, south: Int) -> Int {
  claim is_nearest_root(result, east * east + south * south)

  // An i128 has no `isqrt`, and a float's root may be one off.
  square = i128(east) * east + i128(south) * south
  guess = (F64(east).powi(2) + F64(south).powi(2)).sqrt()
  var root: Size = guess.round().to_int() else panic("a length fits in an Int")
  while i128(root) * (root + 1) < square { root += 1 }
  while root > 0 and i128(root) * (root - 1) >= square { root -= 1 }
  root
}

pub fn distance(from: Cell, to: Cell, meters_per_cell: Scale) -> Nanometers {
  claim is_distance(result, from, to, meters_per_cell)

  east = (to.x - from.x) * meters_per_cell * meter
  south = (to.y - from.y) * meters_per_cell * meter
  hypotenuse(east, south)
}
