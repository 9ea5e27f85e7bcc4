// The plain way to measure along the streets, which Dijkstra's algorithm has to agree with.
import ./town { Town }

// Tries every link again and again, until none is a shortcut.
pub fn distances(town: Town, from: Size) -> List<Int?> {
  var known = List.filled_by(town.junction_count(), at => if at == from { 0 } else { none })
  links = List.filled_by(town.link_count(), index => town.link(index))
  loop {
    before = copy known
    for link in links {
      distance = (known[link.start] else continue) + link.length
      if distance < (known[link.end] else Int.max_value()) { known[link.end] = distance }
    }

    if known == before { return known }
  }
}
