// The town's junctions, laid out for vector code and sorted by where they lie.
import parallel
import ./town { Town, opposite }

// A number for each of a hub's links.
pub type Quad = [F64; 4]

// Up to four of the links that leave a junction. A busier junction has several hubs in a row.
// Link k of hub h is called spoke 4h + k.
pub data Hub {
  east: Quad,  // each link's direction, as a unit vector
  south: Quad,
  length: Quad,
  arrivals: [u32; 4],  // the spoke of the link that runs the other way
  x: F64,
  y: F64,
}

// A hub's spare spokes hold no link, and have a length that nobody can afford to run.
const no_link: u32 = 0xffff_ffff
pub const endless = 1e150

// The turns from the links that arrive at one hub onto those that leave another. The two are at the
// same junction, and are usually the same hub.
pub data Crossing { from: u32, onto: u32 }

// Crossings are sorted into bands from north to south, and each band into bins from west to east.
pub const band_height = 16
pub const bin_width = 4

// Spare items after the last crossing's position, so that a vector may be loaded from any.
pub const padding = 16

// A junction's crossings grow as the square of its links, so a town with a busier one has no
// network.
const most_exits = 16

// A link up to this long is found by looking for its hub nearby. The hubs of longer ones are
// listed.
pub const short_link = 24.0

// The hubs of one junction.
data Siblings { first: u32, end: u32 }

pub type Network {
  pub readonly hubs: List<Hub>,
  siblings: List<Siblings>,  // for each hub
  most_hubs_in_band: Size,
  pub readonly links: List<u32>,  // the town's link for each spoke
  pub readonly longest_link: F64,
  pub readonly long_hubs: List<u32>,
  pub readonly crossings: List<Crossing>,
  pub readonly xs: List<F32>,  // where each crossing is
  pub readonly ys: List<F32>,
  pub readonly bands: Size,
  pub readonly bins: Size,             // in each band
  pub readonly bin_starts: List<u32>,  // each bin's first crossing, and where the last bin's end
}

pub fn Network.of(town: Town) -> Network? {
  (bands, bins) = (town.height.ceil_div(band_height), town.width.ceil_div(bin_width))
  (junctions, first_junctions) = sort_into_bins(town, bands, bins)

  var links = List<u32>()
  var spokes = List.filled(town.link_count(), u32(0))
  var siblings = List<Siblings>()
  var crossings = List<Crossing>(), first_crossings = List<u32>()
  var xs = List<F32>(), ys = List<F32>()

  // Growing these lists would leave their smaller buffers behind.
  (hub_count, crossing_count) = try count_hubs(town)
  links.reserve(4 * hub_count)
  siblings.reserve(hub_count)
  first_crossings.reserve(junctions.size + 1)
  crossings.reserve(crossing_count + padding)
  xs.reserve(crossing_count + padding)
  ys.reserve(crossing_count + padding)
  for junction in junctions {
    exits = town.exits_of(junction)
    for exit in exits {
      spokes[exit] = u32(links.size)
      links.push(exit)
    }

    (first, end) = (siblings.size, links.size.ceil_div(4))
    while links.size < 4 * end { links.push(no_link) }
    first_crossings.push(u32(crossings.size))
    for onto in first..end {
      siblings.push(Siblings { first: u32(first), end: u32(end) })
      for from in first..end {
        crossings.push(Crossing { from: u32(from), onto: u32(onto) })
        xs.push(F32(town.cell(junction).x))
        ys.push(F32(town.cell(junction).y))
      }
    }
  }

  first_crossings.push(u32(crossings.size))
  crossings.grow_by(padding, Crossing { from: 0, onto: 0 })
  xs.grow_by(padding, 0.0)
  ys.grow_by(padding, 0.0)
  bin_starts = first_junctions.map(first => first_crossings[first])
  in_bands =
    List.filled_by(bands, band => Int(bin_starts[(band + 1) * bins] - bin_starts[band * bins]))
  hubs = parallel.filled_by(siblings.size, hub => Hub.of(town, links, spokes, hub))
  var long_hubs = List<u32>()
  for index, hub in hubs {
    if hub.length.any(length => short_link < length < endless) { long_hubs.push(u32(index)) }
  }

  Network {
    most_hubs_in_band: in_bands.max() else 0,  // Each hub has a crossing.
    hubs,
    siblings,
    links,
    longest_link: longest_link(town),
    long_hubs,
    crossings,
    xs,
    ys,
    bands,
    bins,
    bin_starts,
  }
}

// Returns the hubs at a hub's junction, including itself.
pub inline fn Network.hubs_beside(self, hub: u32) -> [Hub] {
  @hubs[@siblings[hub].first..@siblings[hub].end]
}

// Hubs that are at most `height` apart from north to south differ by less than this in number.
pub fn Network.most_hubs_within(self, height: F64) -> Size {
  bands = (height / F64(band_height)).to_int_clamped(0, @bands) + 2
  min(bands * @most_hubs_in_band, @hubs.size)
}

// Returns the numbers of hubs and crossings, or none if a junction is too busy.
fn count_hubs(town: Town) -> (Size, Size)? {
  var hubs: Size = 0, crossings: Size = 0
  for junction in 0..town.junction_count() {
    exits = town.exits_of(junction).size
    if exits > most_exits { return none }
    hubs += exits.ceil_div(4)
    crossings += exits.ceil_div(4) * exits.ceil_div(4)
  }

  (hubs, crossings)
}

// Returns the junctions in order, and where each bin's start among them and the last bin's end.
fn sort_into_bins(town: Town, bands: Size, bins: Size) -> (List<u32>, List<u32>) {
  bin_of = List.filled_by(town.junction_count(), junction => {
    cell = town.cell(junction)
    u32(cell.y / band_height * bins + cell.x / bin_width)
  })

  var starts = List.filled(bands * bins + 1, u32(0)), junctions = List.filled(bin_of.size, u32(0))
  for bin in bin_of { starts[bin] += 1 }
  for i in 1..starts.size { starts[i] += starts[i - 1] }
  for junction, bin in reverse bin_of {
    starts[bin] -= 1
    junctions[starts[bin]] = u32(junction)
  }

  (junctions, starts)
}

fn Hub.of(town: Town, links: [u32], spokes: [u32], index: Size) -> Hub {
  here = town.cell(town.start_of(links[4 * index]))
  var hub = Hub {
    east: [0.0; 4],
    south: [0.0; 4],
    length: [endless; 4],
    arrivals: [0; 4],
    x: F64(here.x),
    y: F64(here.y),
  }

  for k in 0..4 {
    link = links[4 * index + k]
    if link == no_link {
      hub.arrivals[k] = u32(4 * index + k)
      continue
    }

    there = town.cell(town.end_of(link))
    (east, south) = (F64(there.x - here.x), F64(there.y - here.y))
    length = (east * east + south * south).sqrt()
    (hub.east[k], hub.south[k], hub.length[k]) = (east / length, south / length, length)
    hub.arrivals[k] = spokes[opposite(link)]
  }

  hub
}

fn longest_link(town: Town) -> F64 {
  var longest = 0
  for piece in 0..town.piece_count() {
    (from, to) = town.cells_of(piece)
    longest = max(longest, (to.x - from.x) * (to.x - from.x) + (to.y - from.y) * (to.y - from.y))
  }

  F64(longest).sqrt()
}
