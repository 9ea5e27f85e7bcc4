import ./geometry { point }
import ./route
import ./town_file
import ./town_maker

type Place = Int where -20 <= it < 140

test "the finder gives just the crossings that are in reach" (
  seed: u8,
  ends: [Place; 4],
  reach: u8,
) {
  network =
    Network.of(town_file.parse(town_maker.make(seed, 120))) else panic("no junction is busy")
  leg = Leg.of(point(F64(ends[0]) + 0.5, F64(ends[1])), point(F64(ends[2]) + 0.5, F64(ends[3])))
  limit = F64(reach) * F64(reach) / 9.0 + 0.000_123

  var finder = Finder(), expected = List<(u32, u32)>()
  for crossing in network.crossings[..network.crossings.size - padding] {
    hub = network.hubs[crossing.onto]
    if geometry.squared_gap(point(hub.x, hub.y), leg.from, leg.to) <= limit {
      expected.push((crossing.onto, crossing.from))
    }
  }

  found =
    finder.crossings_near(network, leg, limit).map(near => (near.crossing.onto, near.crossing.from))
  expect found.sorted() == expected
}

test "the finder gives just the links that are in reach, however long" (
  seed: u8,
  at: [Place; 2],
  reach: u8,
) {
  town = town_file.parse(town_maker.make(seed, 120) + "Long: 0,0 119,100 3,110 3,86 28,86")
  network = Network.of(town) else panic("no junction is busy")
  (spot, limit) = (point(F64(at[0]) + 0.5, F64(at[1])), F64(reach) + 0.000_123)

  var finder = Finder(), expected = List<u32>()
  for spoke, index in network.links {
    if index >= town.link_count() { continue }
    (from, to) = (route.center(town.link(index).from), route.center(town.link(index).to))
    if geometry.squared_gap(spot, from, to) <= limit { expected.push(u32(spoke)) }
  }

  expect finder.spokes_near(network, spot, limit) == expected
}
