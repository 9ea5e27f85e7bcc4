// The plain, one-at-a-time search that the vector code has to agree with.
import ./field { Field }
import ./town { Cell }

// Returns none if a point would be outside the town.
pub fn score(field: Field, shape: [Cell], x: Int, y: Int) -> Int? {
  var total = 0
  for cell in shape {
    if x + cell.x >= field.width or y + cell.y >= field.height { return none }
    total += field.at(x + cell.x, y + cell.y)
  }

  total
}
