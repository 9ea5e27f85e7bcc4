// The command line. Only this module reads and writes, and the others just compute.
import cli
import cores
import io
import system
import ./cells { Cell }
import ./doodle
import ./lines { Mistake }
import ./planner
import ./plans { NoRoute, Outing, Request }
import ./report
import ./svg_map
import ./town { Town }
import ./town_file
import ./town_maker

// Finds a jogging route that draws your doodle on a town's streets.
type Command =
  | route(RouteOptions)  // find the run that best draws a doodle
  | town(TownOptions)    // make up a town, and print its file

data RouteOptions {
  doodle_file: cli.File,  // the picture to draw
  town_file: cli.File,    // the street map
  km: Kilometers,         // roughly how far to run
  from: Door?,            // start and finish at the listed point nearest to this cell
  // the most for getting there and back, as a % of --km (30 by default)
  transit: plans.Transit?,
  avoid: List<Text>,                // keep off the street with exactly this name
  svg: cli.File?,                   // also save the map as an SVG picture
  rotations: plans.Rotations = 24,  // how many ways to turn the doodle (1 keeps it upright)
  sizes: plans.Sizes = 8,           // how many sizes to try
  points: doodle.PointCount = 100,  // how many points to redraw the doodle with
} where transit is none or from is not none, "--transit needs --from"

const usual_transit = 30

data Door { x: Int, y: Int }

Door is Shown {
  fn text(self) -> Text { "{@x},{@y}" }
}

Door is FromText {
  misfit = "has to be two whole numbers, as in 120,45"

  fn read(text: Str) -> Door? {
    (x, y) = text.cut(',')
    Door { x: try x.to_int(), y: try (try y).to_int() }
  }
}

type Kilometers = F64 where 0.001 <= it <= 10_000.0, "has to be from 0.001 to 10000"

data TownOptions {
  seed: Int = 1,                // each seed makes a different town
  size: town_maker.Side = 500,  // cells on a side, each 10 meters across
}

Command is cli.Cli

RouteOptions is cli.Cli {
  doodle_file as "DOODLE",
  town_file as "TOWN",
  km as "--km KM",
  from as "--from X,Y",
  transit as "--transit P",
  avoid as "--avoid NAME"
}

TownOptions is cli.Cli

// The ways that a run can fail. Each one holds the message for the user.
type Failure = no_route(Text) | bad_input(Text) | write_failed(Text)

fn read_input<T: Owned>(file: cli.File, parse: fn(Str) -> T fails Mistake) -> T {
  text = io.read_text(file.path()) catch e { fail Failure.bad_input("{e}") }
  parse(text) catch mistake {
    line = if mistake.line is some(number) { ":{number}" } else { "" }
    fail Failure.bad_input("{file.text()}{line}: {mistake.problem}")
  }
}

fn print(text: Str) {
  io.with_stdout(add => add(text)) catch e {
    fail Failure.write_failed("the output is incomplete: {e.text()}")
  }
}

fn explain(reason: NoRoute, outing: Outing?) -> Text {
  tolerance = "{plans.tolerance_percent}%"
  why: Text = match reason {
    :no_home => "the town has no streets"
    // No amount of transit would help with these two.
    :home_cut_off => return "home is cut off, since only avoided streets lead from it"
    :home_shut_in => {
      return "home is cut off by avoided streets, with less than half that distance left to run on"
    }
    :doodle_too_large => "at that distance, the doodle doesn't fit in the town"
    // From home, the streets that only a longer run could take weren't tried.
    :no_streets_follow_it if outing is not none => {
      "none of the best matches can be run from home along connected streets, "
        + "without going more than {tolerance} over that distance"
    }
    :no_streets_follow_it => "none of the best matches can be run along connected streets"
    :too_far => "the best matches that can be run are too far from home along the streets"
    :wrong_length => {
      near = if outing is none { "" } else { " near home" }
      "none of the best matches{near} can be run within {tolerance} of that distance"
    }
  }

  can_raise = outing is some(asked) and asked.transit < plans.most_transit
  if can_raise { "{why}. Try raising --transit" } else { why }
}

fn outing_in(map: Town, options: RouteOptions) -> Outing? {
  Door { x, y } = try options.from
  if not (0 <= x < map.width and 0 <= y < map.height) {
    fail Failure.bad_input("--from has to be a cell from 0,0 to {map.width - 1},{map.height - 1}")
  }

  Outing { door: Cell { x, y }, transit: options.transit else usual_transit }
}

fn avoided_in(map: Town, options: RouteOptions) -> Set<Text> {
  for name in options.avoid {
    if not map.has_street(name) {
      fail Failure.bad_input("--avoid: the town has no street called \"{name}\"")
    }
  }

  Set.of(options.avoid)
}

fn refuse_to_overwrite(output: cli.File, input: cli.File) {
  is_same = io.is_same_file(output.path(), input.path()) catch e { fail Failure.bad_input("{e}") }
  if is_same {
    fail Failure.bad_input("--svg would overwrite {input.text()}")
  }
}

fn save_picture(file: cli.File, picture: Str) {
  io.save_or_print(file.path(), add => add(picture)) catch e { fail Failure.write_failed("{e}") }
}

// The search reads from many rows at once, and in a town this large each is on another small page.
const cells_for_huge_pages = 2_000_000

fn find_route(options: RouteOptions) {
  // All that's printed or saved is about a plan that was found, and finding none is a failure.
  claim before print(printed) { last report.text returned text and text == printed }
  claim before report.text(_, shown) {
    last planner.plan returned found and identical(found, shown)
  }

  claim before save_picture(_, _) { planner.plan returned _ }
  claim never uses Stdout except [print, save_picture]
  claim if succeeds { print returned _ }
  claim if planner.plan failed _ { fails :no_route(_) }

  // The planner is told of just the streets that are to be avoided.
  claim before planner.plan(_, _, asked) {
    every name: Text { asked.avoided.has(name) == options.avoid.has(name) }
  }

  if options.svg is some(file) {
    refuse_to_overwrite(file, options.doodle_file)
    refuse_to_overwrite(file, options.town_file)
  }

  drawing = read_input(options.doodle_file, text => doodle.parse(text, options.points))
  map = read_input(options.town_file, text => town_file.parse(text))
  if map.width * map.height >= cells_for_huge_pages { cores.use_huge_pages() }
  request = Request {
    meters: (options.km * 1000.0).round().to_int() else panic("--km has a range"),
    rotations: options.rotations,
    sizes: options.sizes,
    outing: outing_in(map, options),
    avoided: avoided_in(map, options),
  }

  plan = planner.plan(map, drawing, request) catch reason {
    fail Failure.no_route("no route found: {explain(reason, request.outing)}")
  }

  if options.svg is some(file) { save_picture(file, svg_map.draw(map, plan)) }
  print(report.text(map, plan))
}

fn run(command: Command) {
  match command {
    :route(options) => find_route(options)
    :town(options) => print(town_maker.make(options.seed, options.size))
  }
}

fn complain(exit_code: u8, message: Str) -> u8 {
  io.report(exit_code, "doodlejog: {system.unquoted_line(message)}")
}

fn main() -> u8 {
  claim planner.plan never failed or (result == 1 and io.report called)

  command = cli.read<Command>("doodlejog") catch e { return cli.report(e) }
  run(command) catch failure {
    return match failure {
      :no_route(message) => complain(1, message)
      :bad_input(message) => complain(2, message)
      :write_failed(message) => complain(3, message)
    }
  }

  0
}
