// These tests run the real main on a simulated machine.
import server/scenarios { CommandResult, read_file, run_command, write_file }
import ./plain_town
import ./sample_doodles { heart, square }
import ./sample_streets { grid, with_copies }

fn with_tool(scene: fn()) {
  scenarios.run(
    main,
    autostart: false,
    files: [
      ("hook", "0,0 0,2 1,2"),
      ("square", square),
      ("village", "town 30 30 10\nHigh Street: 5,2 5,22 5,28\nMill Lane: 5,22 15,22"),
    ],
    scene,
  )
}

fn refusal(exit_code: u8, message: Str) -> CommandResult {
  CommandResult { exit_code, stderr: "doodlejog: {message}\n" }
}

data Printed {
  map: List<(Int, Text)>,  // each line, after how many times it comes in a row
  legend: Text,
  words: Text,  // the summary and the directions
}

// Runs `route` on these two files, and expects it to find one.
fn printed_for(drawing: Str, streets: Str, options: Str) -> Printed {
  write_file("doodle.txt", drawing)
  write_file("town.txt", streets)
  run = run_command("route doodle.txt town.txt {options}")
  expect (run.exit_code, run.stderr) == (0, "")
  (top, some(words)) = run.stdout.cut_text("m across.\n\n") else panic("there's no legend")
  (map, some(legend)) = top.cut_last('\n') else panic("there's no map")
  rows = map.split('\n').list()
  Printed {
    map: rows.chunks_by(row => row).map(same => (Int(same.size), "{same[0]}")),
    legend: "{legend}m across.",
    words,
  }
}

test "`town` prints a town file" with scenarios {
  with_tool(() => {
    expect run_command("town --seed 3 --size 60")
      == CommandResult { stdout: town_maker.make(3, 60) }
    expect run_command("town --size 49").exit_code == 2
  })
}

test "`route` prints a map, a summary and directions" with scenarios {
  with_tool(() => {
    run = run_command("route hook village --km 0.3 --rotations 2 --points 7")
    expect (run.exit_code, run.stderr) == (0, "")
    (map, rest) = run.stdout.cut_text("m across.\n\n")
    expect map.lines().size == 39 and map.contains("▀▀▀▀F")
    expect rest == """
      Length:  300 m
      Start:   5,2 (High Street)
      Finish:  15,22 (Mill Lane)
      Doodle:  turned 0 degrees clockwise, with a stroke of 300 m
      Match:   chamfer score 0, and the route is typically 0 m off the doodle

        1. Start on High Street, heading south, for 200 m to 5,22
        2. Turn left onto Mill Lane, heading east, for 100 m to 15,22

      """
  })
}

test "it says so when there's no route, and prints none" with scenarios {
  with_tool(() => {
    expect run_command("route square village --km 0.6 --rotations 1 --points 9")
      == refusal(1, "no route found: none of the best matches can be run along connected streets")
    expect run_command("route hook village --km 5")
      == refusal(1, "no route found: at that distance, the doodle doesn't fit in the town")

    zigzag = List.filled_by(41, x => "{x},{x % 2 * 2}").join(" ")
    write_file("switchbacks", "town 60 40 10\nA: {zigzag}")
    write_file("dash", "0,0 1,0")
    expect run_command("route dash switchbacks --km 0.4 --rotations 1 --sizes 2 --points 21")
      == refusal(
        1,
        "no route found: none of the best matches can be run within 20% of that distance",
      )
  })
}

test "bad files and options end with 2" with scenarios {
  with_tool(() => {
    expect run_command("route hook nowhere --km 1")
      == refusal(2, "\"nowhere\": no such file or folder")
    expect run_command("route village hook --km 1")
      == refusal(2, "village:1: expected a point such as `3,4.5`, but found `town`")
    for options in [
      "",
      "--km 0",
      "--km nan",
      "--km 1e9",
      "--km 1 --points 2",
      "--km 1 --points 258",
      "--km 1 --sizes 0",
    ] {
      expect run_command("route hook village {options}".trim()).exit_code == 2
    }
  })
}

test "--svg saves a picture of the route, with street names escaped" with scenarios {
  with_tool(() => {
    write_file("hamlet", "town 30 30 10\nA & <B>: 5,2 5,22 15,22")
    expect run_command("route hook hamlet --km 0.3 --rotations 1 --svg map.svg").exit_code == 0
    picture = read_file("map.svg") else panic("no picture was saved")
    expect picture.contains(`points="5,2 5,22 15,22"`)
    expect picture.contains("<title>A &amp; &lt;B&gt;</title>")
  })
}

test "--svg never replaces an input, and saves nothing without a route" with scenarios {
  with_tool(() => {
    for input in ["hook", "village"] {
      expect run_command("route hook village --km 0.3 --svg ./{input}")
        == refusal(2, "--svg would overwrite {input}")
    }

    expect run_command("route hook village --km 5 --svg map.svg").exit_code == 1
    expect read_file("map.svg") is none
    expect run_command("route hook village --km 0.3 --rotations 1 --svg no/map.svg").exit_code == 3
  })
}

test "the legend says so when the S hides the F" with scenarios {
  with_tool(() => {
    ring = "0,0 200,0 200,200 0,200 0,1"
    printed = printed_for(ring, "town 210 210 10\nRing Road: {ring}", "--km 7.99 --rotations 1")
    expect printed.legend
      == "S start (the finish is beside it), █ route, · streets. North is up. 2320 m across."
    expect printed.words == """
      Length:  7990 m
      Start:   0,0 (Ring Road)
      Finish:  0,1 (Ring Road)
      Doodle:  turned 0 degrees clockwise, with a stroke of 7990 m
      Match:   chamfer score 0, and the route is typically 0 m off the doodle

        1. Start on Ring Road, heading east, for 2000 m to 200,0
        2. Turn right onto Ring Road, heading south, for 2000 m to 200,200
        3. Turn right onto Ring Road, heading west, for 2000 m to 0,200
        4. Turn right onto Ring Road, heading north, for 1990 m to 0,1

      """
  })
}

test "two lines that are run together are refused" with scenarios {
  with_tool(() => {
    write_file("joined", "town 40 40 10\nHigh Street: 5,2 5,22 5,38Mill Lane: 5,22 15,22 30,28\n")
    write_file("dash", "0,0 1,0")
    expect run_command("route dash joined --km 0.26")
      == refusal(2, "joined:2: a street's name holds a point, so a line break may be missing")
  })
}

test "a name may hold a colon and a number, and a file needs no final line break" with scenarios {
  with_tool(() => {
    streets = "town 60 20 10\nRoute 9: 2nd Bridge: 5,5 45,5"
    expect printed_for("0,0 1,0", streets, "--km 0.4 --rotations 1").words.lines().last()
      == "  1. Start on Route 9: 2nd Bridge, heading east, for 400 m to 45,5"
  })
}

test "the directions say which fork to take" with scenarios {
  with_tool(() => {
    streets = "town 110 20 10\nOak: 0,5 100,5\nOak: 0,5 50,7 100,5\n"
    expect printed_for("0,0 1,0", streets, "--km 1 --rotations 1").words.lines().last()
      == "  1. Start on Oak, heading east, for 1000 m straight to 100,5"
  })
}

test "a street that's listed again keeps its first name" with scenarios {
  with_tool(() => {
    streets = "town 60 20 10\nOak: 5,5 25,5 45,5\nRoute 9: 45,5 25,5 5,5\n"
    expect printed_for("0,0 1,0", streets, "--km 0.4 --rotations 1").words == """
      Length:  400 m
      Start:   5,5 (Oak)
      Finish:  45,5 (Oak)
      Doodle:  turned 0 degrees clockwise, with a stroke of 400 m
      Match:   chamfer score 0, and the route is typically 0 m off the doodle

        1. Start on Oak, heading east, for 400 m to 45,5

      """
  })
}

test "listing pieces again changes nothing that's printed or saved" (
  seed: u8,
  copies: [(u8, u8, u8, Bool); 12],
  avoided: u8?,
) with scenarios {
  once = town_maker.make(seed, 90)
  names = town.parse(once).street_names
  avoid = if avoided is some(pick) { " --avoid \"{names[Int(pick) % names.size]}\"" } else { "" }
  with_tool(() => {
    drawing = if seed % 2 == 0 { "hook" } else { "square" }
    command =
      "route {drawing} streets --km 1.2 --rotations 2 --sizes 2 --points 13 --svg map.svg" + avoid
    write_file("streets", once)
    expected = (run_command(command), read_file("map.svg"))
    write_file("streets", with_copies(once, copies))
    expect (run_command(command), read_file("map.svg")) == expected
  })
}

test "each piece takes the name of its own first listing" with scenarios {
  with_tool(() => {
    streets = "town 60 20 10\nOak: 5,5 25,5\nRoute 9: 45,5 25,5 5,5\nElm: 25,5 45,5\n"
    expect printed_for("0,0 1,0", streets, "--km 0.4 --rotations 1").words == """
      Length:  400 m
      Start:   5,5 (Oak)
      Finish:  45,5 (Route 9)
      Doodle:  turned 0 degrees clockwise, with a stroke of 400 m
      Match:   chamfer score 0, and the route is typically 0 m off the doodle

        1. Start on Oak, heading east, for 200 m to 25,5
        2. Continue on Route 9, heading east, for 200 m to 45,5

      """
  })
}

test "a loop may be drawn from partway along a side, and isn't turned for it" with scenarios {
  with_tool(() => {
    park = "town 60 60 10\nPark Road: 10,10 50,10 50,50 10,50 10,10\n"
    options = each("--km 1.6 --rotations 1", "--km 1.6")
    printed = printed_for("3,0 8,0 8,8 0,8 0,0 3,0", park, options)
    expect printed.legend == "S start and finish, █ route, · streets. North is up. 464 m across."
    expect printed.words == """
      Length:  1600 m
      Start:   10,10 (Park Road)
      Finish:  back at the start
      Doodle:  turned 0 degrees clockwise, with a stroke of 1600 m
      Match:   chamfer score 0, and the route is typically 0 m off the doodle

        1. Start on Park Road, heading east, for 400 m to 50,10
        2. Turn right onto Park Road, heading south, for 400 m to 50,50
        3. Turn right onto Park Road, heading west, for 400 m to 10,50
        4. Turn right onto Park Road, heading north, for 400 m to 10,10

      """
  })
}

test "a loop starts at its nearest point to the doodle's first, even one behind it" with scenarios {
  with_tool(() => {
    streets = """
      town 70 70 10
      Mill Lane: 10,50 10,10 30,10
      Church Walk: 30,10 30,30 50,30
      Park Road: 50,30 50,50 10,50
      """
    expect printed_for("0,5 0,0 4,0 4,4 8,4 8,8 0,8 0,5", streets, "--km 1.6").words == """
      Length:  1600 m
      Start:   10,50 (Mill Lane and Park Road)
      Finish:  back at the start
      Doodle:  turned 0 degrees clockwise, with a stroke of 1600 m
      Match:   chamfer score 0, and the route is typically 0 m off the doodle

        1. Start on Mill Lane, heading north, for 400 m to 10,10
        2. Turn right onto Mill Lane, heading east, for 200 m to 30,10
        3. Turn right onto Church Walk, heading south, for 200 m to 30,30
        4. Turn left onto Church Walk, heading east, for 200 m to 50,30
        5. Turn right onto Park Road, heading south, for 200 m to 50,50
        6. Turn right onto Park Road, heading west, for 400 m to 10,50

      """
  })
}

const park_town =
  "town 70 60 10\nPark Road: 10,10 50,10 50,27 50,50 10,50 10,10\nHome Lane: 50,27 65,27"

const lane_town =
  "town 150 60 10\nPark Road: 10,10 46,10 46,46 10,46 10,10\nLong Lane: 46,46 136,46"

test "a loop is joined partway along a side" with scenarios {
  with_tool(() => {
    printed = printed_for(square, park_town, "--km 1.6 --rotations 1 --from 65,27 --sizes 1")
    expect printed.map == [
      (2, ""),
      (1, "     ▄▄▄▄▄▄▄▄▄▄▄▄▄▄▄▄▄▄▄▄▄▄▄▄▄▄▄▄▄▄▄▄▄▄▄▄▄▄▄▄▄▄▄▄▄▄▄▄"),
      (9, "     █                                              █"),
      (1, "     █                                              █░░░░░░░░░░░░░░░░░S"),
      (13, "     █                                              █"),
      (1, "     ▀▀▀▀▀▀▀▀▀▀▀▀▀▀▀▀▀▀▀▀▀▀▀▀▀▀▀▀▀▀▀▀▀▀▀▀▀▀▀▀▀▀▀▀▀▀▀▀"),
      (3, ""),
    ]

    expect printed.legend
      == "S start and finish, █ route, ░ way out and back, · streets. North is up. 638 m across."

    expect printed.words == """
      Length:  1900 m (150 m out, 1600 m drawing, 150 m back)
      Start:   65,27 (Home Lane)
      Finish:  back at the start
      Doodle:  turned 0 degrees clockwise, with a stroke of 1600 m
      Match:   chamfer score 0, and the route is typically 0 m off the doodle

        1. Start on Home Lane, heading west, for 150 m to 50,27
           Drawing starts here.
        2. Turn left onto Park Road, heading south, for 230 m to 50,50
        3. Turn right onto Park Road, heading west, for 400 m to 10,50
        4. Turn right onto Park Road, heading north, for 400 m to 10,10
        5. Turn right onto Park Road, heading east, for 400 m to 50,10
        6. Turn right onto Park Road, heading south, for 170 m to 50,27
           Drawing ends here.
        7. Turn left onto Home Lane, heading east, for 150 m to 65,27

      """
  })
}

test "home is the nearest listed point, and the way is the shortest" with scenarios {
  with_tool(() => {
    streets = """
      town 260 70 10
      Far Square: 5,5 45,5 45,45 5,45 5,5
      Long Road: 45,45 200,45
      Park Road: 200,15 240,15 240,33 240,42 240,55 200,55 200,45 200,15
      Home Lane: 245,33 245,37 245,42
      Short Cut: 245,42 240,42
      Long Way: 245,33 245,15 240,15
      """
    printed =
      printed_for("0,0 0,8 8,8 8,0 0,0", streets, "--km 1.6 --rotations 1 --from 246,35 --sizes 1")
    expect printed.map == [
      (2, ""),
      (1, "     ▄▄▄▄▄▄▄▄▄▄▄▄▄▄▄▄▄▄▄▄▄▄▄▄▄▄▄▄▄▄▄▄▄▄▄▄▄▄▄▄▄▄▄▄▄▄▄▄▄▄▄▄▄▄▄▄▄▄▄·······"),
      (12, "     █                                                         █      ·"),
      (1, "     █                                                         █      S"),
      (6, "     █                                                         █      ░"),
      (1, "     █                                                         █░░░░░░░"),
      (1, "     █                                                         █"),
      (1, "·····█                                                         █"),
      (6, "     █                                                         █"),
      (1, "     █▄▄▄▄▄▄▄▄▄▄▄▄▄▄▄▄▄▄▄▄▄▄▄▄▄▄▄▄▄▄▄▄▄▄▄▄▄▄▄▄▄▄▄▄▄▄▄▄▄▄▄▄▄▄▄▄▄█"),
      (3, ""),
    ]

    expect printed.legend
      == "S start and finish, █ route, ░ way out and back, · streets. North is up. 522 m across."

    expect printed.words == """
      Length:  1880 m (140 m out, 1600 m drawing, 140 m back)
      Start:   245,33 (Home Lane and Long Way), 22 m from 246,35
      Finish:  back at the start
      Doodle:  turned 0 degrees clockwise, with a stroke of 1600 m
      Match:   chamfer score 0, and the route is typically 0 m off the doodle

        1. Start on Home Lane, heading south, for 90 m to 245,42
        2. Turn right onto Short Cut, heading west, for 50 m to 240,42
           Drawing starts here.
        3. Turn right onto Park Road, heading north, for 270 m to 240,15
        4. Turn left onto Park Road, heading west, for 400 m to 200,15
        5. Turn left onto Park Road, heading south, for 400 m to 200,55
        6. Turn left onto Park Road, heading east, for 400 m to 240,55
        7. Turn left onto Park Road, heading north, for 130 m to 240,42
           Drawing ends here.
        8. Turn right onto Short Cut, heading east, for 50 m to 245,42
        9. Turn left onto Home Lane, heading north, for 90 m to 245,33

      """
  })
}

test "an open doodle is drawn from its first end, and left at its last" with scenarios {
  with_tool(() => {
    streets = """
      town 40 110 10
      West Street: 10,10 10,15 10,105
      Low Road: 10,105 30,105
      East Street: 30,105 30,15
      Top Road: 30,15 10,15
      """
    printed = printed_for("0,0 0,9 2,9 2,0", streets, "--km 2 --rotations 1 --from 10,10 --sizes 1")
    expect printed.map == [
      (2, ""),
      (1, "     S"),
      (1, "     ░"),
      (1, "     █░░░░░░░░░░░░░█"),
      (30, "     █             █"),
      (1, "     ▀▀▀▀▀▀▀▀▀▀▀▀▀▀▀"),
      (2, ""),
    ]

    expect printed.legend
      == "S start and finish, █ route, ░ way out and back, · streets. North is up. 352 m across."

    expect printed.words == """
      Length:  2300 m (50 m out, 2000 m drawing, 250 m back)
      Start:   10,10 (West Street)
      Finish:  back at the start
      Doodle:  turned 0 degrees clockwise, with a stroke of 2000 m
      Match:   chamfer score 0, and the route is typically 0 m off the doodle

        1. Start on West Street, heading south, for 50 m to 10,15
           Drawing starts here.
        2. Continue on West Street, heading south, for 900 m to 10,105
        3. Turn left onto Low Road, heading east, for 200 m to 30,105
        4. Turn left onto East Street, heading north, for 900 m to 30,15
           Drawing ends here.
        5. Turn left onto Top Road, heading west, for 200 m to 10,15
        6. Turn right onto West Street, heading north, for 50 m to 10,10

      """
  })
}

test "the ways are empty if home is on the loop" with scenarios {
  with_tool(() => {
    printed =
      printed_for(square, park_town, "--km 1.6 --rotations 1 --from 10,50 --transit 0 --sizes 1")
    expect printed.map == [
      (2, ""),
      (1, "     ▄▄▄▄▄▄▄▄▄▄▄▄▄▄▄▄▄▄▄▄▄▄▄▄▄▄▄▄▄▄▄▄▄▄▄▄▄▄▄▄▄▄▄▄▄▄▄▄▄▄▄▄▄▄▄▄▄▄▄▄▄▄▄▄▄▄"),
      (13, "     █                                                                █"),
      (1, "     █                                                                █·····"),
      (18, "     █                                                                █"),
      (1, "     S▀▀▀▀▀▀▀▀▀▀▀▀▀▀▀▀▀▀▀▀▀▀▀▀▀▀▀▀▀▀▀▀▀▀▀▀▀▀▀▀▀▀▀▀▀▀▀▀▀▀▀▀▀▀▀▀▀▀▀▀▀▀▀▀▀"),
      (2, ""),
    ]

    expect printed.legend == "S start and finish, █ route, · streets. North is up. 464 m across."

    expect printed.words == """
      Length:  1600 m (0 m out, 1600 m drawing, 0 m back)
      Start:   10,50 (Park Road)
      Finish:  back at the start
      Doodle:  turned 0 degrees clockwise, with a stroke of 1600 m
      Match:   chamfer score 0, and the route is typically 0 m off the doodle

           Drawing starts here.
        1. Start on Park Road, heading north, for 400 m to 10,10
        2. Turn right onto Park Road, heading east, for 400 m to 50,10
        3. Turn right onto Park Road, heading south, for 400 m to 50,50
        4. Turn right onto Park Road, heading west, for 400 m to 10,50
           Drawing ends here.

      """
  })
}

test "the smallest size leaves room for the ways" with scenarios {
  with_tool(() => {
    printed =
      printed_for(square, lane_town, "--km 4 --rotations 1 --from 136,46 --transit 50 --sizes 2")
    expect printed.map == [
      (2, ""),
      (1, "     ▄▄▄▄▄▄▄▄▄▄▄▄▄▄▄▄▄▄▄"),
      (8, "     █                 █"),
      (1, "     █▄▄▄▄▄▄▄▄▄▄▄▄▄▄▄▄▄█░░░░░░░░░░░░░░░░░░░░░░░░░░░░░░░░░░░░░░░░░░░░░░S"),
      (3, ""),
    ]

    expect printed.legend
      == "S start and finish, █ route, ░ way out and back, · streets. North is up. 1462 m across."

    expect printed.words == """
      Length:  3240 m (900 m out, 1440 m drawing, 900 m back)
      Start:   136,46 (Long Lane)
      Finish:  back at the start
      Doodle:  turned 0 degrees clockwise, with a stroke of 1440 m
      Match:   chamfer score 0, and the route is typically 0 m off the doodle

        1. Start on Long Lane, heading west, for 900 m to 46,46
           Drawing starts here.
        2. Continue on Park Road, heading west, for 360 m to 10,46
        3. Turn right onto Park Road, heading north, for 360 m to 10,10
        4. Turn right onto Park Road, heading east, for 360 m to 46,10
        5. Turn right onto Park Road, heading south, for 360 m to 46,46
           Drawing ends here.
        6. Turn left onto Long Lane, heading east, for 900 m to 136,46

      """
  })
}

test "--svg has just the drawing in red, and dashes each way that isn't empty" with scenarios {
  with_tool(() => {
    write_file("close", "town 40 110 10\nA: 10,10 10,15 10,105 30,105 30,15 10,15")
    write_file("cup", "0,0 0,9 2,9 2,0")
    y = each(10, 15)
    options = "--km 2 --rotations 1 --sizes 1 --from 10,{y} --svg map.svg"
    expect run_command("route cup close {options}").exit_code == 0
    picture = read_file("map.svg") else panic("no picture was saved")
    expect points_with(picture, "#e8452c") == ["10,15 10,105 30,105 30,15"]
    expect points_with(picture, "stroke-dasharray").join("; ")
      == if y == 10 { "10,10 10,15; 10,10 10,15 30,15" } else { "10,15 30,15" }
    expect picture.contains("<title>A run of {2500 - 20 * y} m</title>")
    expect picture.lines()
      .any(line => line.starts_with(`<circle cx="10" cy="` + "{y}\"") and line.contains("Start"))
    expect picture.contains(`viewBox="2.4 2.4 35.2 110.2"`) == (y == 10)
  })
}

// Returns the points of each of a picture's lines that has this text in its tag.
fn points_with(picture: Str, text: Str) -> List<Text> {
  picture.split('<').filter_map(tag => {
    if not tag.contains(text) { return none }
    "{(try tag.cut_text(`points="`).1).cut('"').0}"
  })
}

test "a drawing that's too far from home is refused, and nothing is saved" with scenarios {
  with_tool(() => {
    write_file("lane", lane_town)
    options = "--km 4 --from 136,46 --rotations 1 --sizes 2 --svg map.svg"
    reason = "the best matches that can be run are too far from home along the streets"
    expect run_command("route square lane {options} --transit 44")
      == refusal(1, "no route found: {reason}. Try raising --transit")
    expect read_file("map.svg") is none
    expect run_command("route square lane {options} --transit 45").exit_code == 0
  })
}

const out_of_range = "none of the best matches can be run from home along connected streets, without going more than 20% over that distance"

test "it says why there's no run from home, and suggests more transit below 90" with scenarios {
  with_tool(() => {
    write_file("desert", "town 30 30 10")
    transit = each(0, 89, 90)
    advice = if transit == 90 { "" } else { ". Try raising --transit" }
    options = "--rotations 1 --sizes 1 --from 5,2 --transit {transit}"
    for (arguments, reason) in [
      ("village --km 400", "at that distance, the doodle doesn't fit in the town"),
      ("desert --km 1", "the town has no streets"),
      ("village --km 0.6", out_of_range),
    ] {
      expect run_command("route square {arguments} {options}")
        == refusal(1, "no route found: {reason}{advice}")
    }
  })
}

test "the 20% is about the whole run" with scenarios {
  with_tool(() => {
    write_file(
      "park",
      "town 90 60 10\nPark Road: 10,10 50,10 50,50 10,50 10,10\nLane: 50,10 66,10 67,10",
    )
    command = "route square park --km 1.6 --rotations 1 --sizes 1 --from"
    expect run_command("{command} 66,10").stdout.contains("Length:  1920 m (160 m out, ")
    expect run_command("{command} 67,10")
      == refusal(1, "no route found: {out_of_range}. Try raising --transit")

    // The drawing alone is too short for this distance.
    longer = "route square park --km 2.2 --transit 15 --rotations 1 --sizes 4 --from"
    too_short = "none of the best matches near home can be run within 20% of that distance"
    expect run_command("{longer} 66,10").stdout.contains("Length:  1920 m (160 m out, ")
    expect run_command("{longer} 50,10")
      == refusal(1, "no route found: {too_short}. Try raising --transit")
  })
}

test "a bad --from or --transit ends with 2, and is named" with scenarios {
  with_tool(() => {
    write_file("park", park_town)
    for (option, values) in [
      ("--from", "70,27 5,60 -1,5 5,-1 99999999999999999999,1 5 5, ,5 1.5,2 1,2,3 a,b"),
      ("--from 5,5 --transit", "-1 91 2.5 lots"),
      ("--transit", "30 0"),
    ] {
      for value in values.words() {
        run = run_command("route square park --km 1.6 {option} {value}")
        expect (run.exit_code, run.stdout) == (2, "")
        expect run.stderr.contains(option.words().last() else "")
      }
    }
  })
}

const boot = "0,0 1,0 1,1 2,1 2,2 0,2 0,0"

const boot_town = """
  town 820 360 10
  North Street: 40,40 165,40
  Upper Lane: 165,40 165,165
  Middle Street: 165,165 290,165
  East Road: 290,165 290,170 294,176 294,230 294,279 290,285 290,290
  South Street: 290,290 40,290
  West Road: 40,290 40,285 36,279 36,176 40,170 40,40
  """

test "a large loop by home beats small ones in a distant grid, at any transit" with scenarios {
  with_tool(() => {
    streets = "{boot_town}\nLong Road: 294,230 320,230 674,230\n{grid(674, 110, 710, 350, 6)}"
    (options, offset) = each(("320,230 --transit 90", ""), ("321,228", ", 22 m from 321,228"))
    printed = printed_for(boot, streets, "--km 10 --from {options}")
    expect printed.map == [
      (2, ""),
      (1, "      ▄▄▄▄▄▄▄▄▄▄▄▄▄▄▄▄▄▄▄▄▄▄▄▄▄▄▄▄▄▄"),
      (14, "      █                            █"),
      (1, "     ▄█                            ▀▀▀▀▀▀▀▀▀▀▀▀▀▀▀▀▀▀▀▀▀▀▀▀▀▀▀▀█▄"),
      (6, "     █                                                          █"),
      (1, "     █                                                          █░░░░░S·····"),
      (5, "     █                                                          █"),
      (1, "     █▄                                                        ▄█"),
      (1, "      ▀▀▀▀▀▀▀▀▀▀▀▀▀▀▀▀▀▀▀▀▀▀▀▀▀▀▀▀▀▀▀▀▀▀▀▀▀▀▀▀▀▀▀▀▀▀▀▀▀▀▀▀▀▀▀▀▀▀"),
      (3, ""),
    ]

    expect printed.legend
      == "S start and finish, █ route, ░ way out and back, · streets. North is up. 3294 m across."

    expect printed.words == """
      Length:  10568 m (260 m out, 10048 m drawing, 260 m back)
      Start:   320,230 (Long Road){offset}
      Finish:  back at the start
      Doodle:  turned 0 degrees clockwise, with a stroke of 10000 m
      Match:   chamfer score 254, and the route is typically 19 m off the doodle

        1. Start on Long Road, heading west, for 260 m to 294,230
           Drawing starts here.
        2. Turn left onto East Road, heading south, for 612 m to 290,290
        3. Turn right onto South Street, heading west, for 2500 m to 40,290
        4. Turn right onto West Road, heading north, for 2524 m to 40,40
        5. Turn right onto North Street, heading east, for 1250 m to 165,40
        6. Turn right onto Upper Lane, heading south, for 1250 m to 165,165
        7. Turn left onto Middle Street, heading east, for 1250 m to 290,165
        8. Turn right onto East Road, heading south, for 662 m to 294,230
           Drawing ends here.
        9. Turn left onto Long Road, heading east, for 260 m to 320,230

      """
  })
}

test "so does a large open drawing" with scenarios {
  with_tool(() => {
    streets = """
      town 820 360 10
      North Street: 240,40 40,40
      West Road: 40,40 40,90 36,96 36,234 40,240 40,290
      South Street: 40,290 340,290
      East Road: 340,290 340,240 344,234 344,96 340,90 340,40
      Mill Lane: 240,40 290,20 340,40
      Long Road: 290,20 400,20 598,140
      {grid(598, 20, 634, 260, 6)}
      """
    options = "--km 10 --from 290,20 --transit 90"
    printed = printed_for("4,0 0,0 0,5 6,5 6,0", streets, options)
    expect printed.map == [
      (2, ""),
      (1, "                                                          ░S░···············"),
      (1, "                                                    ░░░░░░   ░░░░░░"),
      (1, "      ▄▄▄▄▄▄▄▄▄▄▄▄▄▄▄▄▄▄▄▄▄▄▄▄▄▄▄▄▄▄▄▄▄▄▄▄▄▄▄▄▄▄▄░░░               ░░▄"),
      (5, "      █                                                              █"),
      (1, "     █▀                                                              ▀█"),
      (15, "     █                                                                █"),
      (5, "      █                                                              █"),
      (1, "      ▀▀▀▀▀▀▀▀▀▀▀▀▀▀▀▀▀▀▀▀▀▀▀▀▀▀▀▀▀▀▀▀▀▀▀▀▀▀▀▀▀▀▀▀▀▀▀▀▀▀▀▀▀▀▀▀▀▀▀▀▀▀▀▀"),
      (2, ""),
    ]

    expect printed.legend
      == "S start and finish, █ route, ░ way out and back, · streets. North is up. 3573 m across."

    expect printed.words == """
      Length:  11125 m (539 m out, 10048 m drawing, 538 m back)
      Start:   290,20 (Mill Lane and Long Road)
      Finish:  back at the start
      Doodle:  turned 0 degrees clockwise, with a stroke of 10000 m
      Match:   chamfer score 341, and the route is typically 21 m off the doodle

        1. Start on Mill Lane, heading west, for 539 m to 240,40
           Drawing starts here.
        2. Bear right onto North Street, heading west, for 2000 m to 40,40
        3. Turn left onto West Road, heading south, for 2524 m to 40,290
        4. Turn left onto South Street, heading east, for 3000 m to 340,290
        5. Turn left onto East Road, heading north, for 2524 m to 340,40
           Drawing ends here.
        6. Turn left onto Mill Lane, heading west, for 538 m to 290,20

      """
  })
}

test "so does the larger of just two sizes" with scenarios {
  with_tool(() => {
    streets = """
      town 820 360 10
      North Street: 40,40 165,40
      Upper Lane: 165,40 165,165
      Middle Street: 165,165 290,165
      East Road: 290,165 290,175 298,185 298,230 298,270 290,280 290,290
      South Street: 290,290 40,290
      West Road: 40,290 40,280 32,270 32,185 40,175 40,40
      Long Road: 298,230 320,230 570,230
      {grid(570, 150, 730, 310, 8)}
      """
    printed = printed_for(boot, streets, "--km 10 --from 320,230 --transit 70 --sizes 2")
    expect printed.map == [
      (2, ""),
      (1, "       ▄▄▄▄▄▄▄▄▄▄▄▄▄▄▄▄▄▄▄▄▄▄▄▄▄▄▄▄▄"),
      (13, "       █                           █"),
      (1, "       █                           █▄▄▄▄▄▄▄▄▄▄▄▄▄▄▄▄▄▄▄▄▄▄▄▄▄▄▄▄"),
      (1, "       █                                                       █"),
      (1, "     ▄▀                                                         ▀▄"),
      (5, "     █                                                           █"),
      (1, "     █                                                           █░░░░S·····"),
      (4, "     █                                                           █"),
      (1, "     ▀▄▄                                                       ▄▄▀"),
      (1, "       █                                                       █"),
      (1, "       ▀▀▀▀▀▀▀▀▀▀▀▀▀▀▀▀▀▀▀▀▀▀▀▀▀▀▀▀▀▀▀▀▀▀▀▀▀▀▀▀▀▀▀▀▀▀▀▀▀▀▀▀▀▀▀▀▀"),
      (2, ""),
    ]

    expect printed.legend
      == "S start and finish, █ route, ░ way out and back, · streets. North is up. 3341 m across."

    expect printed.words == """
      Length:  10552 m (220 m out, 10112 m drawing, 220 m back)
      Start:   320,230 (Long Road)
      Finish:  back at the start
      Doodle:  turned 0 degrees clockwise, with a stroke of 10000 m
      Match:   chamfer score 434, and the route is typically 34 m off the doodle

        1. Start on Long Road, heading west, for 220 m to 298,230
           Drawing starts here.
        2. Turn left onto East Road, heading south, for 628 m to 290,290
        3. Turn right onto South Street, heading west, for 2500 m to 40,290
        4. Turn right onto West Road, heading north, for 2556 m to 40,40
        5. Turn right onto North Street, heading east, for 1250 m to 165,40
        6. Turn right onto Upper Lane, heading south, for 1250 m to 165,165
        7. Turn left onto Middle Street, heading east, for 1250 m to 290,165
        8. Turn right onto East Road, heading south, for 678 m to 298,230
           Drawing ends here.
        9. Turn left onto Long Road, heading east, for 220 m to 320,230

      """
  })
}

test "a small, distant drawing wins when it's the closest" with scenarios {
  with_tool(() => {
    streets = """
      {boot_town}
      Long Road: 294,230 320,230 712,230
      Court North: 712,216 721,216
      Court Lane: 721,216 721,225
      Court Middle: 721,225 730,225
      Court East: 730,225 730,234
      Court South: 730,234 712,234
      Court West: 712,234 712,230 712,216
      """
    printed = printed_for(boot, streets, "--km 10 --from 320,230 --transit 90")
    expect printed.map == [
      (2, " ·"),
      (1, " ·                                                                 ▄▄▄"),
      (1, " ····S░░░░░░░░░░░░░░░░░░░░░░░░░░░░░░░░░░░░░░░░░░░░░░░░░░░░░░░░░░░░░█ ▀█"),
      (1, " ·                                                                 ▀▀▀▀"),
      (2, " ·"),
    ]

    expect printed.legend
      == "S start and finish, █ route, ░ way out and back, · streets. North is up. 4756 m across."

    expect printed.words == """
      Length:  8560 m (3920 m out, 720 m drawing, 3920 m back)
      Start:   320,230 (Long Road)
      Finish:  back at the start
      Doodle:  turned 0 degrees clockwise, with a stroke of 720 m
      Match:   chamfer score 0, and the route is typically 0 m off the doodle

        1. Start on Long Road, heading east, for 3920 m to 712,230
           Drawing starts here.
        2. Turn left onto Court West, heading north, for 140 m to 712,216
        3. Turn right onto Court North, heading east, for 90 m to 721,216
        4. Turn right onto Court Lane, heading south, for 90 m to 721,225
        5. Turn left onto Court Middle, heading east, for 90 m to 730,225
        6. Turn right onto Court East, heading south, for 90 m to 730,234
        7. Turn right onto Court South, heading west, for 180 m to 712,234
        8. Turn right onto Court West, heading north, for 40 m to 712,230
           Drawing ends here.
        9. Turn left onto Long Road, heading west, for 3920 m to 320,230

      """
  })
}

const two_blocks = """
  town 120 60 10
  High Street: 5,5 30,5
  East Road: 30,5 30,30
  South Street: 30,30 5,30
  West Road: 5,30 5,5
  Park Row: 70,20 82,20 95,20
  Mill Lane, Upper: 95,20 95,45
  Church Walk: 95,45 82,45 70,45
  Orchard Way: 70,45 70,20
  High Street: 30,5 82,5 82,20 82,45
  """

test "an avoided street is crossed, and is still on the map" with scenarios {
  with_tool(() => {
    printed =
      printed_for(square, two_blocks, `--km 1 --rotations 1 --sizes 1 --avoid "High Street"`)
    expect printed.map == [
      (2, "                                    ·"),
      (1, "     S▄▄▄▄▄▄▄▄▄▄▄▄▄▄▄▄▄▄▄▄▄▄▄▄▄▄▄▄▄▄▄▄▄▄▄▄▄▄▄▄▄▄▄▄▄▄▄▄▄▄▄▄▄▄▄▄▄▄▄▄▄▄▄▄▄"),
      (32, "     █                              ·                                 █"),
      (1, "     ▀▀▀▀▀▀▀▀▀▀▀▀▀▀▀▀▀▀▀▀▀▀▀▀▀▀▀▀▀▀▀▀▀▀▀▀▀▀▀▀▀▀▀▀▀▀▀▀▀▀▀▀▀▀▀▀▀▀▀▀▀▀▀▀▀▀"),
      (2, ""),
    ]

    expect printed.legend == "S start and finish, █ route, · streets. North is up. 290 m across."

    expect printed.words == """
      Length:  1000 m
      Start:   70,20 (Park Row and Orchard Way)
      Finish:  back at the start
      Doodle:  turned 0 degrees clockwise, with a stroke of 1000 m
      Match:   chamfer score 0, and the route is typically 0 m off the doodle

        1. Start on Park Row, heading east, for 250 m to 95,20
        2. Turn right onto Mill Lane, Upper, heading south, for 250 m to 95,45
        3. Turn right onto Church Walk, heading west, for 250 m to 70,45
        4. Turn right onto Orchard Way, heading north, for 250 m to 70,20

      """
  })
}

test "a name to avoid may hold a comma" with scenarios {
  with_tool(() => {
    options = `--km 1 --rotations 1 --sizes 1 --avoid "Mill Lane, Upper"`
    printed = printed_for(square, two_blocks, options)
    expect printed.map == [
      (2, ""),
      (1, "     S▄▄▄▄▄▄▄▄▄▄▄▄▄▄▄▄▄▄▄▄▄▄▄▄▄▄▄▄▄▄▄▄▄▄▄▄▄▄▄▄▄▄▄▄▄▄▄▄▄▄▄▄▄▄▄▄▄▄▄▄▄▄▄▄▄·····"),
      (32, "     █                                                                █"),
      (1, "     ▀▀▀▀▀▀▀▀▀▀▀▀▀▀▀▀▀▀▀▀▀▀▀▀▀▀▀▀▀▀▀▀▀▀▀▀▀▀▀▀▀▀▀▀▀▀▀▀▀▀▀▀▀▀▀▀▀▀▀▀▀▀▀▀▀▀"),
      (2, ""),
    ]

    expect printed.legend == "S start and finish, █ route, · streets. North is up. 290 m across."

    expect printed.words == """
      Length:  1000 m
      Start:   5,5 (High Street and West Road)
      Finish:  back at the start
      Doodle:  turned 0 degrees clockwise, with a stroke of 1000 m
      Match:   chamfer score 0, and the route is typically 0 m off the doodle

        1. Start on High Street, heading east, for 250 m to 30,5
        2. Turn right onto East Road, heading south, for 250 m to 30,30
        3. Turn right onto South Street, heading west, for 250 m to 5,30
        4. Turn right onto West Road, heading north, for 250 m to 5,5

      """
  })
}

test "every name is avoided, in any order and however often it's given" with scenarios {
  with_tool(() => {
    write_file("blocks", two_blocks)
    (high, mill) = (`--avoid "High Street"`, `--avoid "Mill Lane, Upper"`)
    command = "route square blocks --km 1 --rotations 1 --sizes 1"
    expect run_command("{command} {high} {high}") == run_command("{command} {high}")
    for options in ["{high} {mill}", "{mill} {high}", "{mill} {high} {mill}"] {
      expect run_command("{command} {options} --svg map.svg")
        == refusal(1, "no route found: none of the best matches can be run along connected streets")
      expect read_file("map.svg") is none
    }
  })
}

test "a name that the town doesn't list ends with 2, and is quoted" with scenarios {
  with_tool(() => {
    write_file("blocks", two_blocks)
    command = "route square blocks --km 1 --rotations 1 --sizes 1"
    for name in ["high street", "High", "High Street ", "Mill Lane", "", "Route 9"] {
      slip = "--avoid \"{name}\""
      for options in [slip, "--avoid \"East Road\" {slip} --from 5,5"] {
        expect run_command("{command} {options}")
          == refusal(2, "--avoid: the town has no street called \"{name}\"")
      }
    }
  })
}

test "listing a piece again, under a name that isn't avoided, changes nothing" with scenarios {
  with_tool(() => {
    streets = "{two_blocks}\nRoute 9: 2,5 5,5"
    options = "--km 1 --rotations 1 --sizes 1 --avoid \"{each("High Street", "Church Walk")}\""
    expect printed_for(square, "{streets} 30,5", options) == printed_for(square, streets, options)
  })
}

test "a stretch that an avoided road shares with another is closed" with scenarios {
  with_tool(() => {
    write_file(
      "shared",
      """
        town 60 60 10
        High Street: 10,10 35,10
        A1: 10,10 35,10 50,10
        East: 35,10 35,35
        South: 35,35 10,35
        West: 10,35 10,10
        """,
    )
    expect run_command("route square shared --km 1 --rotations 1 --sizes 1 --avoid A1")
      == refusal(1, "no route found: none of the best matches can be run along connected streets")
  })
}

test "a name that only a later listing has closes just that listing's pieces" with scenarios {
  with_tool(() => {
    name = each("Park Row", "High Street")
    streets = """
      town 120 60 10
      High Street: 5,5 30,5
      East Road: 30,5 30,30
      South Street: 30,30 5,30
      West Road: 5,30 5,5
      {name}: 70,20 95,20
      Mill Lane: 95,20 95,45
      Church Walk: 95,45 70,45
      Orchard Way: 70,45 70,20
      A1: 30,5 5,5
      """
    printed = printed_for(square, streets, "--km 1 --rotations 1 --sizes 1 --avoid A1")
    expect printed.map == [
      (2, ""),
      (1, "     S▄▄▄▄▄▄▄▄▄▄▄▄▄▄▄▄▄▄▄▄▄▄▄▄▄▄▄▄▄▄▄▄▄▄▄▄▄▄▄▄▄▄▄▄▄▄▄▄▄▄▄▄▄▄▄▄▄▄▄▄▄▄▄▄▄"),
      (32, "     █                                                                █"),
      (1, "     ▀▀▀▀▀▀▀▀▀▀▀▀▀▀▀▀▀▀▀▀▀▀▀▀▀▀▀▀▀▀▀▀▀▀▀▀▀▀▀▀▀▀▀▀▀▀▀▀▀▀▀▀▀▀▀▀▀▀▀▀▀▀▀▀▀▀"),
      (2, ""),
    ]

    expect printed.legend == "S start and finish, █ route, · streets. North is up. 290 m across."

    expect printed.words == """
      Length:  1000 m
      Start:   70,20 ({name} and Orchard Way)
      Finish:  back at the start
      Doodle:  turned 0 degrees clockwise, with a stroke of 1000 m
      Match:   chamfer score 0, and the route is typically 0 m off the doodle

        1. Start on {name}, heading east, for 250 m to 95,20
        2. Turn right onto Mill Lane, heading south, for 250 m to 95,45
        3. Turn right onto Church Walk, heading west, for 250 m to 70,45
        4. Turn right onto Orchard Way, heading north, for 250 m to 70,20

      """
  })
}

const busy_town = """
  town 80 70 10
  North Street: 20,10 60,10
  East Road: 60,10 60,50
  South Street: 60,50 20,50
  West Road: 20,50 20,38 20,30 20,10
  Busy Road: 20,30 17,30 14,30
  Back Lane: 14,30 14,38 20,38
  """

// The same town, where Busy Road has a second name.
const b12_town = "{busy_town}\nB12: 14,30 17,30 20,30"

test "the ways keep off an avoided street, which still names the start" with scenarios {
  with_tool(() => {
    (streets, name) = each((busy_town, "Busy Road"), (b12_town, "B12"))
    options = "--km 1.6 --rotations 1 --sizes 1 --from 14,30 --avoid \"{name}\" --svg map.svg"
    printed = printed_for(square, streets, options)
    expect printed.map == [
      (2, ""),
      (1, "             ▄▄▄▄▄▄▄▄▄▄▄▄▄▄▄▄▄▄▄▄▄▄▄▄▄▄▄▄▄▄▄▄▄▄▄▄▄▄▄▄▄▄▄▄▄▄▄▄▄▄▄▄▄▄▄▄▄▄"),
      (13, "             █                                                        █"),
      (1, "     S·······█                                                        █"),
      (5, "     ░       █                                                        █"),
      (1, "     ░░░░░░░░█                                                        █"),
      (8, "             █                                                        █"),
      (1, "             ▀▀▀▀▀▀▀▀▀▀▀▀▀▀▀▀▀▀▀▀▀▀▀▀▀▀▀▀▀▀▀▀▀▀▀▀▀▀▀▀▀▀▀▀▀▀▀▀▀▀▀▀▀▀▀▀▀▀"),
      (2, ""),
    ]

    expect printed.legend
      == "S start and finish, █ route, ░ way out and back, · streets. North is up. 534 m across."

    expect printed.words == """
      Length:  1880 m (140 m out, 1600 m drawing, 140 m back)
      Start:   14,30 (Busy Road and Back Lane)
      Finish:  back at the start
      Doodle:  turned 0 degrees clockwise, with a stroke of 1600 m
      Match:   chamfer score 0, and the route is typically 0 m off the doodle

        1. Start on Back Lane, heading south, for 80 m to 14,38
        2. Turn left onto Back Lane, heading east, for 60 m to 20,38
           Drawing starts here.
        3. Turn left onto West Road, heading north, for 280 m to 20,10
        4. Turn right onto North Street, heading east, for 400 m to 60,10
        5. Turn right onto East Road, heading south, for 400 m to 60,50
        6. Turn right onto South Street, heading west, for 400 m to 20,50
        7. Turn right onto West Road, heading north, for 120 m to 20,38
           Drawing ends here.
        8. Turn left onto Back Lane, heading west, for 60 m to 14,38
        9. Turn right onto Back Lane, heading north, for 80 m to 14,30

      """

    picture = read_file("map.svg") else panic("no picture was saved")
    expect picture.contains(`<polyline points="14,30 17,30"><title>Busy Road</title>`)
  })
}

test "home stays where it is, even if that cuts it off" with scenarios {
  with_tool(() => {
    (streets, name) = each((busy_town, "Busy Road"), (b12_town, "B12"))
    write_file("busy", streets)
    command = "route square busy --km 1.6 --rotations 1 --sizes 1 --avoid \"{name}\""
    for options in [`--from 14,30 --avoid "Back Lane"`, "--from 17,30", "--from 17,31"] {
      expect run_command("{command} {options}")
        == refusal(1, "no route found: home is cut off, since only avoided streets lead from it")
    }
  })
}

const shut_in = "no route found: home is cut off by avoided streets, with less than half that distance left to run on"

// Long Lane is 790 m long.
test "a home that's left less than half the distance is cut off too" with scenarios {
  with_tool(() => {
    lane = each("The Close: 14,30 10,30", "Long Lane: 14,30 14,2 2,2 2,41")
    write_file("busy", busy_town.replace("Back Lane: 14,30 14,38 20,38", lane))
    command = `route square busy --km 1.6 --rotations 1 --sizes 1 --from 14,30 --avoid "Busy Road"`
    expect run_command(command) == refusal(1, shut_in)
  })
}

test "so is one at the end of a close in the made-up town" with scenarios {
  with_tool(() => {
    write_file("heart", heart)
    write_file("streets", "{town_maker.make(1, 500)}Close: 252,137 251,134")
    avoid = `--avoid "Poplar Street" --avoid "27th Avenue"`
    expect run_command("route heart streets --km 5 --from 252,137 {avoid}") == refusal(1, shut_in)
  })
}

type Hundreds = Int where 1 <= it <= 30

// Each side of a block is 100 m long, and is missing, quiet, busy or both. Home is at 0,0.
test "with no route, home is cut off just if avoiding leaves it nothing or too little" (
  sides: [u8; 18],
  hundreds: Hundreds,
) with scenarios {
  var streets = "town 90 90 10\nQuiet: 0,0 10,0\nBusy: 89,89 89,88"
  for i, kind in sides {
    (x, y) = (i / 2 % 3 * 10, i / 6 * 10)
    piece = if i % 2 == 0 { "{x},{y} {x + 10},{y}" } else { "{x},{y} {x},{y + 10}" }
    if kind % 8 >= 3 { streets.add("\nQuiet: {piece}") }
    if kind % 8 is 1..=3 { streets.add("\nBusy: {piece}") }
  }

  plain = plain_town.parse(streets)
  (left, all) = (plain.pieces_in_reach(Set.of(["Busy"])), plain.pieces_in_reach(Set()))
  with_tool(() => {
    write_file("streets", streets)

    // All but the first of these are on either side of a limit.
    for meters in [100 * hundreds, max(200 * left, 1), 200 * left + 1, 200 * all, 200 * all + 1] {
      options = "--km {F64(meters) / 1000.0} --rotations 1 --sizes 1 --points 9"
      run = run_command("route square streets {options} --from 0,0 --avoid Busy")
      if run.exit_code == 0 { continue }
      is_cut_off = left == 0 or 200 * left < meters <= 200 * all
      expect (run.exit_code, run.stderr.contains("cut off"), run.stderr.contains("--transit"))
        == (1, is_cut_off, not is_cut_off)
    }
  })
}

test "a run that laps the little that's left to home is still printed" with scenarios {
  with_tool(() => {
    streets = "town 200 20 10\nThe Close: 0,5 10,5\nBusy Road: 10,5 199,5"
    options = `--km 0.4 --rotations 1 --sizes 1 --from 0,5 --avoid "Busy Road"`
    printed = printed_for("0,0 1,0 0,0 1,0 0,0", streets, options)
    expect printed.map == [
      (2, ""),
      (1, "     S▄▄▄▄▄▄▄▄▄▄▄▄▄▄▄▄▄▄▄▄▄▄▄▄▄▄▄▄▄▄▄▄▄▄▄▄▄▄▄▄▄▄▄▄▄▄▄▄▄▄▄▄▄▄▄▄▄▄▄▄▄▄▄▄▄·····"),
      (3, ""),
    ]

    expect printed.legend == "S start and finish, █ route, · streets. North is up. 116 m across."

    expect printed.words == """
      Length:  400 m (0 m out, 400 m drawing, 0 m back)
      Start:   0,5 (The Close)
      Finish:  back at the start
      Doodle:  turned 0 degrees clockwise, with a stroke of 400 m
      Match:   chamfer score 0, and the route is typically 0 m off the doodle

           Drawing starts here.
        1. Start on The Close, heading east, for 100 m to 10,5
        2. Turn around onto The Close, heading west, for 100 m to 0,5
        3. Turn around onto The Close, heading east, for 100 m to 10,5
        4. Turn around onto The Close, heading west, for 100 m to 0,5
           Drawing ends here.

      """
  })
}

// The ways are 120 m by Busy Road, and 280 m by Back Lane.
test "both limits apply to the ways that keep off an avoided street" with scenarios {
  with_tool(() => {
    (streets, name) = each((busy_town, "Busy Road"), (b12_town, "B12"))
    write_file("busy", streets)
    too_far = "the best matches that can be run are too far from home along the streets"
    for (options, reason) in [("--km 1.6 --transit 8", too_far), ("--km 1.55", out_of_range)] {
      command = "route square busy --rotations 1 --sizes 1 --from 14,30 {options}"
      expect run_command(command).stdout.contains("Length:  1720 m (60 m out, ")
      expect run_command("{command} --avoid \"{name}\"")
        == refusal(1, "no route found: {reason}. Try raising --transit")
    }
  })
}

test "the doodle is turned to fit, and lengths go by the town's scale" with scenarios {
  with_tool(() => {
    streets = """
      # Cells of 25 m
      town 40 30 25
      Quay Street: 30,5 10,5
      Net Lane: 10,5 10,15
      """
    printed = printed_for("# A hook\n0,0 0,2\n1,2\n", streets, "--km 0.75")
    expect printed.map == [
      (2, ""),
      (1, "     ▄▄▄▄▄▄▄▄▄▄▄▄▄▄▄▄▄▄▄▄▄▄▄▄▄▄▄▄▄▄▄▄▄▄▄▄▄▄▄▄▄▄▄▄▄▄▄▄▄▄▄▄▄▄▄▄▄▄▄▄▄▄▄▄▄S"),
      (16, "     █"),
      (1, "     F"),
      (2, ""),
    ]

    expect printed.legend == "S start, F finish, █ route, · streets. North is up. 580 m across."

    expect printed.words == """
      Length:  750 m
      Start:   30,5 (Quay Street)
      Finish:  10,15 (Net Lane)
      Doodle:  turned 90 degrees clockwise, with a stroke of 750 m
      Match:   chamfer score 0, and the route is typically 0 m off the doodle

        1. Start on Quay Street, heading west, for 500 m to 10,5
        2. Turn left onto Net Lane, heading south, for 250 m to 10,15

      """
  })
}

test "a route goes up a dead end and back where the doodle does" with scenarios {
  with_tool(() => {
    streets = """
      town 110 60 10
      Oak Street: 5,45 35,45
      Elm Rise: 35,45 65,15
      The Close: 65,15 65,5
      Fir Hill: 65,15 95,45
      Ash Walk: 95,45 55,45
      """
    drawing = "0,40 30,40 60,10 60,0 60,10 90,40 50,40"
    printed = printed_for(drawing, streets, "--km 1.75 --rotations 1 --sizes 1")
    expect printed.map == [
      (2, ""),
      (1, "                                                ▄"),
      (3, "                                                █"),
      (1, "                                               ▄▀▄"),
      (1, "                                             ▄▀   ▀▄"),
      (1, "                                           ▄▀       ▀▄"),
      (1, "                                         ▄▀           ▀▄"),
      (1, "                                       ▄▀               ▀▄"),
      (1, "                                      █                   ▀▄"),
      (1, "                                    ▄▀                      ▀▄"),
      (1, "                                  ▄▀                          ▀▄"),
      (1, "                                ▄▀                              ▀▄"),
      (1, "                              ▄▀                                  ▀▄"),
      (1, "                            ▄▀                                      ▀▄"),
      (1, "     S▀▀▀▀▀▀▀▀▀▀▀▀▀▀▀▀▀▀▀▀▀▀             F▀▀▀▀▀▀▀▀▀▀▀▀▀▀▀▀▀▀▀▀▀▀▀▀▀▀▀▀▀"),
      (2, ""),
    ]

    expect printed.legend == "S start, F finish, █ route, · streets. North is up. 1044 m across."

    expect printed.words == """
      Length:  1749 m
      Start:   5,45 (Oak Street)
      Finish:  55,45 (Ash Walk)
      Doodle:  turned 0 degrees clockwise, with a stroke of 1750 m
      Match:   chamfer score 18, and the route is typically 0 m off the doodle

        1. Start on Oak Street, heading east, for 300 m to 35,45
        2. Bear left onto Elm Rise, heading northeast, for 424 m to 65,15
        3. Bear left onto The Close, heading north, for 100 m to 65,5
        4. Turn around onto The Close, heading south, for 100 m to 65,15
        5. Bear left onto Fir Hill, heading southeast, for 425 m to 95,45
        6. Turn sharply right onto Ash Walk, heading west, for 400 m to 55,45

      """
  })
}

test "of a grid's equal squares, the one in the northwest is run" with scenarios {
  with_tool(() => {
    streets = "town 161 161 10\n{grid(0, 0, 160, 160, 8)}"
    printed = printed_for(square, streets, "--km 1.28 --rotations 1 --sizes 1")
    expect printed.map == [
      (2, ""),
      (1, "     S▄▄▄▄▄▄▄▄▄▄▄▄▄▄▄▄▄▄▄▄▄▄▄▄▄▄▄▄▄▄▄▄▄▄▄▄▄▄▄▄▄▄▄▄▄▄▄▄▄▄▄▄▄▄▄▄▄▄▄▄▄▄▄▄▄·····"),
      (7, "     █               ·                ·               ·               █"),
      (1, "     █································································█·····"),
      (8, "     █               ·                ·               ·               █"),
      (1, "     █································································█·····"),
      (7, "     █               ·                ·               ·               █"),
      (1, "     █································································█·····"),
      (7, "     █               ·                ·               ·               █"),
      (1, "     ▀▀▀▀▀▀▀▀▀▀▀▀▀▀▀▀▀▀▀▀▀▀▀▀▀▀▀▀▀▀▀▀▀▀▀▀▀▀▀▀▀▀▀▀▀▀▀▀▀▀▀▀▀▀▀▀▀▀▀▀▀▀▀▀▀▀·····"),
      (2, "     ·               ·                ·               ·               ·"),
    ]

    expect printed.legend == "S start and finish, █ route, · streets. North is up. 371 m across."

    expect printed.words == """
      Length:  1280 m
      Start:   0,0 (Row 0 and Lane 0)
      Finish:  back at the start
      Doodle:  turned 0 degrees clockwise, with a stroke of 1280 m
      Match:   chamfer score 0, and the route is typically 0 m off the doodle

        1. Start on Row 0, heading east, for 320 m to 32,0
        2. Turn right onto Lane 32, heading south, for 320 m to 32,32
        3. Turn right onto Row 32, heading west, for 320 m to 0,32
        4. Turn right onto Lane 0, heading north, for 320 m to 0,0

      """
  })
}

test "a route can't turn from a road onto a bridge over it" with scenarios {
  with_tool(() => {
    write_file("corner", "0,0 1,0 1,1")
    write_file("bridge", "town 50 50 10\nLow Road: 0,20 40,20\nHigh Bridge: 20,0 20,40")
    expect run_command("route corner bridge --km 0.4 --rotations 1 --sizes 1")
      == refusal(1, "no route found: none of the best matches can be run along connected streets")
  })
}

test "a loop that's too large for the town has no route" with scenarios {
  with_tool(() => {
    write_file("park", "town 60 60 10\nPark Road: 10,10 50,10 50,50 10,50 10,10")
    expect run_command("route square park --km 5")
      == refusal(1, "no route found: at that distance, the doodle doesn't fit in the town")
  })
}

test "a mistake's line number counts the comments above it" with scenarios {
  with_tool(() => {
    write_file("house", "# A house\n0,10 0,4\n5;0 10,4\n")
    expect run_command("route house village --km 1.6")
      == refusal(2, "house:3: expected a point such as `3,4.5`, but found `5;0`")
  })
}

test "a seed and a size always make the same town" with scenarios {
  with_tool(() => {
    expect run_command("town --seed 3 --size 50").stdout == """
      town 50 50 10
      Birch Street: 1,8 11,7 19,4
      Cedar Street: 9,16 18,15 28,12
      Elm Street: 1,38 10,37
      3rd Avenue: 11,7 9,16 10,37
      4th Avenue: 19,4 18,15
      5th Avenue: 28,2 28,12

      """
  })
}
