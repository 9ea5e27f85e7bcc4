// `--avoid` with `--from`: the ways around, and homes that are cut off.
import server/scenarios { read_file, run_command, write_file }
import ../main { out_of_range, printed_for, refusal, with_tool }
import ../plain_town
import ../sample_doodles { heart, square }
import ../town_maker

const busy_town = """
  town 80 70 10
  North Street: 20,10 60,10
  East Road: 60,10 60,50
  South Street: 60,50 20,50
  West Road: 20,50 20,38 20,30 20,10
  Busy Road: 20,30 17,30 14,30
  Back Lane: 14,30 14,38 20,38
  """

// The same town, where Busy Road has a second name.
const b12_town = "{busy_town}\nB12: 14,30 17,30 20,30"

test "the ways keep off an avoided street, which still names the start" with scenarios {
  with_tool(() => {
    (streets, name) = each((busy_town, "Busy Road"), (b12_town, "B12"))
    options = "--km 1.6 --rotations 1 --sizes 1 --from 14,30 --avoid \"{name}\" --svg map.svg"
    printed = printed_for(square, streets, options)
    expect printed.map == [
      (2, ""),
      (1, "             ▄▄▄▄▄▄▄▄▄▄▄▄▄▄▄▄▄▄▄▄▄▄▄▄▄▄▄▄▄▄▄▄▄▄▄▄▄▄▄▄▄▄▄▄▄▄▄▄▄▄▄▄▄▄▄▄▄▄"),
      (13, "             █                                                        █"),
      (1, "     S·······█                                                        █"),
      (5, "     ░       █                                                        █"),
      (1, "     ░░░░░░░░█                                                        █"),
      (8, "             █                                                        █"),
      (1, "             ▀▀▀▀▀▀▀▀▀▀▀▀▀▀▀▀▀▀▀▀▀▀▀▀▀▀▀▀▀▀▀▀▀▀▀▀▀▀▀▀▀▀▀▀▀▀▀▀▀▀▀▀▀▀▀▀▀▀"),
      (2, ""),
    ]

    expect printed.legend
      == "S start and finish, █ route, ░ way out and back, · streets. North is up. 534 m across."

    expect printed.words == """
      Length:  1880 m (140 m out, 1600 m drawing, 140 m back)
      Start:   14,30 (Busy Road and Back Lane)
      Finish:  back at the start
      Doodle:  turned 0 degrees clockwise, with a stroke of 1600 m
      Match:   chamfer score 0, and the route is typically 0 m off the doodle

        1. Start on Back Lane, heading south, for 80 m to 14,38
        2. Turn left onto Back Lane, heading east, for 60 m to 20,38
           Drawing starts here.
        3. Turn left onto West Road, heading north, for 280 m to 20,10
        4. Turn right onto North Street, heading east, for 400 m to 60,10
        5. Turn right onto East Road, heading south, for 400 m to 60,50
        6. Turn right onto South Street, heading west, for 400 m to 20,50
        7. Turn right onto West Road, heading north, for 120 m to 20,38
           Drawing ends here.
        8. Turn left onto Back Lane, heading west, for 60 m to 14,38
        9. Turn right onto Back Lane, heading north, for 80 m to 14,30

      """

    picture = read_file("map.svg") else panic("no picture was saved")
    expect picture.contains(`<polyline points="14,30 17,30"><title>Busy Road</title>`)
  })
}

// The ways are 120 m by Busy Road, and 280 m by Back Lane.
test "both limits apply to the ways that keep off an avoided street" with scenarios {
  with_tool(() => {
    (streets, name) = each((busy_town, "Busy Road"), (b12_town, "B12"))
    write_file("busy", streets)
    too_far = "the best matches that can be run are too far from home along the streets"
    for (options, reason) in [("--km 1.6 --transit 8", too_far), ("--km 1.55", out_of_range)] {
      command = "route square busy --rotations 1 --sizes 1 --from 14,30 {options}"
      expect run_command(command).stdout.contains("Length:  1720 m (60 m out, ")
      expect run_command("{command} --avoid \"{name}\"")
        == refusal(1, "no route found: {reason}. Try raising --transit")
    }
  })
}

test "home stays where it is, even if that cuts it off" with scenarios {
  with_tool(() => {
    (streets, name) = each((busy_town, "Busy Road"), (b12_town, "B12"))
    write_file("busy", streets)
    command = "route square busy --km 1.6 --rotations 1 --sizes 1 --avoid \"{name}\""
    for options in [`--from 14,30 --avoid "Back Lane"`, "--from 17,30", "--from 17,31"] {
      expect run_command("{command} {options}")
        == refusal(1, "no route found: home is cut off, since only avoided streets lead from it")
    }
  })
}

const shut_in = "no route found: home is cut off by avoided streets, with less than half that distance left to run on"

// Long Lane is 790 m long.
test "a home that's left less street than half the distance is cut off" with scenarios {
  with_tool(() => {
    lane = each("The Close: 14,30 10,30", "Long Lane: 14,30 14,2 2,2 2,41")
    write_file("busy", busy_town.replace("Back Lane: 14,30 14,38 20,38", lane))
    command = `route square busy --km 1.6 --rotations 1 --sizes 1 --from 14,30 --avoid "Busy Road"`
    expect run_command(command) == refusal(1, shut_in)
  })
}

test "a home at the end of a close in the made-up town is cut off by avoiding its way out"
    with scenarios {
  with_tool(() => {
    write_file("heart", heart)
    write_file("streets", "{town_maker.make(1, 500)}Close: 252,137 251,134")
    avoid = `--avoid "Poplar Street" --avoid "27th Avenue"`
    expect run_command("route heart streets --km 5 --from 252,137 {avoid}") == refusal(1, shut_in)
  })
}

type Hundreds = Int where 1 <= it <= 30

// Each side of a block is 100 m long, and is missing, quiet, busy or both. Home is at 0,0.
test "with no route, home is cut off just if avoiding leaves it nothing or too little" (
  sides: [u8; 18],
  hundreds: Hundreds,
) with scenarios {
  var streets = "town 90 90 10\nQuiet: 0,0 10,0\nBusy: 89,89 89,88"
  for i, kind in sides {
    (x, y) = (i / 2 % 3 * 10, i / 6 * 10)
    piece = if i % 2 == 0 { "{x},{y} {x + 10},{y}" } else { "{x},{y} {x},{y + 10}" }
    if kind % 8 >= 3 { streets.add("\nQuiet: {piece}") }
    if kind % 8 is 1..=3 { streets.add("\nBusy: {piece}") }
  }

  plain = plain_town.parse(streets)
  (left, all) = (plain.pieces_in_reach(Set.of(["Busy"])), plain.pieces_in_reach(Set()))
  with_tool(() => {
    write_file("streets", streets)

    // All but the first of these are on either side of a limit.
    for meters in [100 * hundreds, max(200 * left, 1), 200 * left + 1, 200 * all, 200 * all + 1] {
      options = "--km {F64(meters) / 1000.0} --rotations 1 --sizes 1 --points 9"
      run = run_command("route square streets {options} --from 0,0 --avoid Busy")
      if run.exit_code == 0 { continue }
      is_cut_off = left == 0 or 200 * left < meters <= 200 * all
      expect (run.exit_code, run.stderr.contains("cut off"), run.stderr.contains("--transit"))
        == (1, is_cut_off, not is_cut_off)
    }
  })
}

test "a run that laps the little that's left to home is still printed" with scenarios {
  with_tool(() => {
    streets = "town 200 20 10\nThe Close: 0,5 10,5\nBusy Road: 10,5 199,5"
    options = `--km 0.4 --rotations 1 --sizes 1 --from 0,5 --avoid "Busy Road"`
    printed = printed_for("0,0 1,0 0,0 1,0 0,0", streets, options)
    expect printed.map == [
      (2, ""),
      (1, "     S▄▄▄▄▄▄▄▄▄▄▄▄▄▄▄▄▄▄▄▄▄▄▄▄▄▄▄▄▄▄▄▄▄▄▄▄▄▄▄▄▄▄▄▄▄▄▄▄▄▄▄▄▄▄▄▄▄▄▄▄▄▄▄▄▄·····"),
      (3, ""),
    ]

    expect printed.legend == "S start and finish, █ route, · streets. North is up. 116 m across."

    expect printed.words == """
      Length:  400 m (0 m out, 400 m drawing, 0 m back)
      Start:   0,5 (The Close)
      Finish:  back at the start
      Doodle:  turned 0 degrees clockwise, with a stroke of 400 m
      Match:   chamfer score 0, and the route is typically 0 m off the doodle

           Drawing starts here.
        1. Start on The Close, heading east, for 100 m to 10,5
        2. Turn around onto The Close, heading west, for 100 m to 0,5
        3. Turn around onto The Close, heading east, for 100 m to 10,5
        4. Turn around onto The Close, heading west, for 100 m to 0,5
           Drawing ends here.

      """
  })
}
