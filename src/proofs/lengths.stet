// Why two different cells have just one distance between them, which is at least a meter.
part of lengths

pub proof fn distance_is_long(length: Nanometers, from: Cell, to: Cell, meters_per_cell: Scale) {
  require from != to, is_distance(length, from, to, meters_per_cell)
  claim length >= meter

  east = (to.x - from.x) * meters_per_cell * meter
  south = (to.y - from.y) * meters_per_cell * meter
  root_is_long(length, east, south)
}

pub proof fn distance_is_unique(
  a: Nanometers,
  b: Nanometers,
  from: Cell,
  to: Cell,
  meters_per_cell: Scale,
) {
  require is_distance(a, from, to, meters_per_cell), is_distance(b, from, to, meters_per_cell)
  claim a == b

  east = (to.x - from.x) * meters_per_cell * meter
  south = (to.y - from.y) * meters_per_cell * meter
  root_is_unique(a, b, east * east + south * south)
}

proof fn root_is_long(root: Int, east: Int, south: Int) {
  require root >= 0,
    east.abs() >= meter or south.abs() >= meter,
    is_nearest_root(root, east * east + south * south)
  claim root >= meter
}

proof fn root_is_unique(a: Int, b: Int, square: Int) {
  require a >= 0, b >= 0, is_nearest_root(a, square), is_nearest_root(b, square)
  claim a == b
}
