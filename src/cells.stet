// A town is laid out on a grid of square cells.

pub const max_side = 10_000
pub type Side = Int where 1 <= it <= max_side
pub type Scale = Int where 1 <= it <= 100  // a cell's width in meters
pub type Coordinate = Int where 0 <= it < max_side

// x grows to the east, and y to the south.
pub data Cell { x: Coordinate, y: Coordinate }
