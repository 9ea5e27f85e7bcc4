// The plain way to plan a run that may start anywhere, which anywhere.stet has to agree with.
import ./cells { Cell }
import ./doodle { Doodle }
import ./drawings { reaches }
import ./geometry { point }
import ./likeness
import ./matching { best_of_all, best_of_each_size, matches_to_trace }
import ./plain_town
import ./plans { NoRoute, Plan, Request, flaws, is_about }
import ./poses { poses_of, sizes_for }
import ./town as towns
import ./town { Town }
import ./town_file
import ./tracing

const enough_routes = 100

// Traces every match with Dijkstra's algorithm, keeps all of the routes, and then chooses.
pub fn plan(town: Town, doodle: Doodle, request: Request) -> Plan {
  sizes = sizes_for(request.meters, request.sizes, town.meters_per_cell)
  overall = best_of_all(town, doodle, poses_of(sizes, request.rotations), matches_to_trace)
  if overall.is_empty() { fail NoRoute.doodle_too_large }

  var usable = List<Plan>(), reason = NoRoute.no_streets_follow_it
  for matches in [overall, best_of_each_size(town, doodle, request, sizes)] {
    for reach in reaches {
      for place in matches {
        pose = place.pose
        outline = pose.points(doodle).map(spot => spot + point(F64(place.x), F64(place.y)))
        route = tracing.trace_outline(town, outline, doodle.is_loop, reach * pose.size.stroke_cells)
          else continue
        if is_about(route.meters(), request.meters) {
          gap = likeness.typical_gap(route.path(), outline)
          usable.push(Plan {
            route,
            outline,
            pose,
            corner: Cell { x: place.x, y: place.y },
            score: place.score,
            gap,
          })
        } else {
          reason = :wrong_length
        }
      }

      if usable.size >= enough_routes { break }
    }

    if not usable.is_empty() { break }
  }

  least = usable.map(each => flaws(each, request.meters)).min() else fail reason
  doubt = if doodle.is_loop { 1e-12 } else { 0.0 }
  usable.first_where(each => flaws(each, request.meters) <= least + doubt)
    else panic("one is least")
}

// Looks through the town's file for each piece in turn.
pub fn streets_left(file: Str, request: Request) -> Town {
  (town, plain) = (town_file.parse(file), plain_town.parse(file))
  town.with_only(List.filled_by(town.piece_count(), piece => {
    link = town.link(towns.link_along(piece))
    plain.is_open(link.from, link.to, request.avoided)
  }))
}
