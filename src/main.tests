// These tests run the real main on a simulated machine.
import server/scenarios { CommandResult, read_file, run_command, write_file }

fn with_tool(scene: fn()) {
  scenarios.run(
    main,
    autostart: false,
    files: [
      ("hook", "0,0 0,2 1,2"),
      ("square", "0,0 1,0 1,1 0,1 0,0"),
      ("village", "town 30 30 10\nHigh Street: 5,2 5,22 5,28\nMill Lane: 5,22 15,22"),
    ],
    scene,
  )
}

test "`town` prints a town file" with scenarios {
  with_tool(() => {
    expect run_command("town --seed 3 --size 60")
      == CommandResult { stdout: town_maker.make(3, 60) }
    expect run_command("town --size 49").exit_code == 2
  })
}

test "`route` prints a map, a summary and directions" with scenarios {
  with_tool(() => {
    run = run_command("route hook village --km 0.3 --rotations 2 --points 7")
    expect (run.exit_code, run.stderr) == (0, "")
    (map, rest) = run.stdout.cut_text("m across.\n\n")
    expect map.lines().size == 39 and map.contains("▀▀▀▀F")
    expect rest == """
      Length:  300 m
      Start:   5,2 (High Street)
      Finish:  15,22 (Mill Lane)
      Doodle:  turned 0 degrees clockwise, with a stroke of 300 m
      Match:   chamfer score 0, and the route is typically 0 m off the doodle

        1. Start on High Street, heading south, for 200 m to 5,22
        2. Turn left onto Mill Lane, heading east, for 100 m to 15,22

      """
  })
}

fn refusal(exit_code: u8, message: Str) -> CommandResult {
  CommandResult { exit_code, stderr: "doodlejog: {message}\n" }
}

test "it says so when there's no route, and prints none" with scenarios {
  with_tool(() => {
    expect run_command("route square village --km 0.6 --rotations 1 --points 9")
      == refusal(1, "no route found: none of the best matches can be run along connected streets")
    expect run_command("route hook village --km 5")
      == refusal(1, "no route found: at that distance, the doodle doesn't fit in the town")

    zigzag = List.filled_by(41, x => "{x},{x % 2 * 2}").join(" ")
    write_file("switchbacks", "town 60 40 10\nA: {zigzag}")
    write_file("dash", "0,0 1,0")
    expect run_command("route dash switchbacks --km 0.4 --rotations 1 --sizes 2 --points 21")
      == refusal(
        1,
        "no route found: none of the best matches can be run within 20% of that distance",
      )
  })
}

test "bad files and options end with 2" with scenarios {
  with_tool(() => {
    expect run_command("route hook nowhere --km 1")
      == refusal(2, "\"nowhere\": no such file or folder")
    expect run_command("route village hook --km 1")
      == refusal(2, "village:1: expected a point such as `3,4.5`, but found `town`")
    for options in [
      "",
      "--km 0",
      "--km nan",
      "--km 1e9",
      "--km 1 --points 2",
      "--km 1 --points 258",
      "--km 1 --sizes 0",
    ] {
      expect run_command("route hook village {options}".trim()).exit_code == 2
    }
  })
}

test "--svg saves a picture of the route, with street names escaped" with scenarios {
  with_tool(() => {
    write_file("hamlet", "town 30 30 10\nA & <B>: 5,2 5,22 15,22")
    expect run_command("route hook hamlet --km 0.3 --rotations 1 --svg map.svg").exit_code == 0
    picture = read_file("map.svg") else panic("no picture was saved")
    expect picture.contains(`points="5,2 5,22 15,22"`)
    expect picture.contains("<title>A &amp; &lt;B&gt;</title>")
  })
}

test "--svg never replaces an input, and saves nothing without a route" with scenarios {
  with_tool(() => {
    for input in ["hook", "village"] {
      expect run_command("route hook village --km 0.3 --svg ./{input}")
        == refusal(2, "--svg would overwrite {input}")
    }

    expect run_command("route hook village --km 5 --svg map.svg").exit_code == 1
    expect read_file("map.svg") is none
    expect run_command("route hook village --km 0.3 --rotations 1 --svg no/map.svg").exit_code == 3
  })
}

// Runs `route` on these two files, and returns the lines that it prints from the legend on.
fn below_the_map(drawing: Str, streets: Str, options: Str) -> List<Text> {
  write_file("doodle.txt", drawing)
  write_file("town.txt", streets)
  run = run_command("route doodle.txt town.txt {options}")
  expect (run.exit_code, run.stderr) == (0, "")
  lines = run.stdout.lines()
  legend = lines.find_where(line => line.starts_with("S start")) else panic("there's no legend")
  lines[legend..].filter_map(line => if line.is_empty() { none } else { "{line}" })
}

test "the legend says so when the S hides the F" with scenarios {
  with_tool(() => {
    ring = "0,0 200,0 200,200 0,200 0,1"
    expect below_the_map(ring, "town 210 210 10\nRing Road: {ring}", "--km 7.99 --rotations 1") == [
      "S start (the finish is beside it), █ route, · streets. North is up. 2320 m across.",
      "Length:  7990 m",
      "Start:   0,0 (Ring Road)",
      "Finish:  0,1 (Ring Road)",
      "Doodle:  turned 0 degrees clockwise, with a stroke of 7990 m",
      "Match:   chamfer score 0, and the route is typically 0 m off the doodle",
      "  1. Start on Ring Road, heading east, for 2000 m to 200,0",
      "  2. Turn right onto Ring Road, heading south, for 2000 m to 200,200",
      "  3. Turn right onto Ring Road, heading west, for 2000 m to 0,200",
      "  4. Turn right onto Ring Road, heading north, for 1990 m to 0,1",
    ]
  })
}

test "two lines that are run together are refused" with scenarios {
  with_tool(() => {
    write_file("joined", "town 40 40 10\nHigh Street: 5,2 5,22 5,38Mill Lane: 5,22 15,22 30,28\n")
    write_file("dash", "0,0 1,0")
    expect run_command("route dash joined --km 0.26")
      == refusal(2, "joined:2: a street's name holds a point, so a line break may be missing")
  })
}

test "a name may hold a colon and a number, and a file needs no final line break" with scenarios {
  with_tool(() => {
    streets = "town 60 20 10\nRoute 9: 2nd Bridge: 5,5 45,5"
    expect below_the_map("0,0 1,0", streets, "--km 0.4 --rotations 1").last()
      == "  1. Start on Route 9: 2nd Bridge, heading east, for 400 m to 45,5"
  })
}

test "the directions say which fork to take" with scenarios {
  with_tool(() => {
    streets = "town 110 20 10\nOak: 0,5 100,5\nOak: 0,5 50,7 100,5\n"
    expect below_the_map("0,0 1,0", streets, "--km 1 --rotations 1").last()
      == "  1. Start on Oak, heading east, for 1000 m straight to 100,5"
  })
}

test "a street that's listed again keeps its first name" with scenarios {
  with_tool(() => {
    streets = "town 60 20 10\nOak: 5,5 25,5 45,5\nRoute 9: 45,5 25,5 5,5\n"
    expect below_the_map("0,0 1,0", streets, "--km 0.4 --rotations 1")[1..] == [
      "Length:  400 m",
      "Start:   5,5 (Oak)",
      "Finish:  45,5 (Oak)",
      "Doodle:  turned 0 degrees clockwise, with a stroke of 400 m",
      "Match:   chamfer score 0, and the route is typically 0 m off the doodle",
      "  1. Start on Oak, heading east, for 400 m to 45,5",
    ]
  })
}

// Each copy is a stretch of a street's points, either way round, somewhere after that street's
// line.
test "listing pieces again changes nothing that's printed or saved" (
  seed: u8,
  copies: [(u8, u8, u8, Bool); 12],
) with scenarios {
  once = town_maker.make(seed, 90)
  lines = once.lines()
  var again = lines.map(line => "{line}")
  for (pick, skipped, delay, is_reversed) in copies {
    at = 1 + Int(pick) % (lines.size - 1)
    (name, some(rest)) = lines[at].cut(':') else panic("a street has a name")
    all = rest.words().list()
    var points = copy all[Int(skipped) % (all.size - 1)..]
    if is_reversed { points.reverse() }
    label = if delay % 2 == 0 { "Route {pick}" } else { "{name}" }
    again[at + Int(delay) % (lines.size - at)].add("\n{label}: {points.join(" ")}")
  }

  with_tool(() => {
    drawing = if seed % 2 == 0 { "hook" } else { "square" }
    command = "route {drawing} streets --km 1.2 --rotations 2 --sizes 2 --points 13 --svg map.svg"
    write_file("streets", once)
    expected = (run_command(command), read_file("map.svg"))
    write_file("streets", again.join("\n"))
    expect (run_command(command), read_file("map.svg")) == expected
  })
}

test "each piece takes the name of its own first listing" with scenarios {
  with_tool(() => {
    streets = "town 60 20 10\nOak: 5,5 25,5\nRoute 9: 45,5 25,5 5,5\nElm: 25,5 45,5\n"
    expect below_the_map("0,0 1,0", streets, "--km 0.4 --rotations 1")[1..] == [
      "Length:  400 m",
      "Start:   5,5 (Oak)",
      "Finish:  45,5 (Route 9)",
      "Doodle:  turned 0 degrees clockwise, with a stroke of 400 m",
      "Match:   chamfer score 0, and the route is typically 0 m off the doodle",
      "  1. Start on Oak, heading east, for 200 m to 25,5",
      "  2. Continue on Route 9, heading east, for 200 m to 45,5",
    ]
  })
}

test "a loop may be drawn from partway along a side, and isn't turned for it" with scenarios {
  with_tool(() => {
    park = "town 60 60 10\nPark Road: 10,10 50,10 50,50 10,50 10,10\n"
    options = each("--km 1.6 --rotations 1", "--km 1.6")
    expect below_the_map("3,0 8,0 8,8 0,8 0,0 3,0", park, options) == [
      "S start and finish, █ route, · streets. North is up. 464 m across.",
      "Length:  1600 m",
      "Start:   10,10 (Park Road)",
      "Finish:  back at the start",
      "Doodle:  turned 0 degrees clockwise, with a stroke of 1600 m",
      "Match:   chamfer score 0, and the route is typically 0 m off the doodle",
      "  1. Start on Park Road, heading east, for 400 m to 50,10",
      "  2. Turn right onto Park Road, heading south, for 400 m to 50,50",
      "  3. Turn right onto Park Road, heading west, for 400 m to 10,50",
      "  4. Turn right onto Park Road, heading north, for 400 m to 10,10",
    ]
  })
}

test "a loop starts at its nearest point to the doodle's first, even one behind it" with scenarios {
  with_tool(() => {
    streets = """
      town 70 70 10
      Mill Lane: 10,50 10,10 30,10
      Church Walk: 30,10 30,30 50,30
      Park Road: 50,30 50,50 10,50
      """
    expect below_the_map("0,5 0,0 4,0 4,4 8,4 8,8 0,8 0,5", streets, "--km 1.6")[1..] == [
      "Length:  1600 m",
      "Start:   10,50 (Mill Lane and Park Road)",
      "Finish:  back at the start",
      "Doodle:  turned 0 degrees clockwise, with a stroke of 1600 m",
      "Match:   chamfer score 0, and the route is typically 0 m off the doodle",
      "  1. Start on Mill Lane, heading north, for 400 m to 10,10",
      "  2. Turn right onto Mill Lane, heading east, for 200 m to 30,10",
      "  3. Turn right onto Church Walk, heading south, for 200 m to 30,30",
      "  4. Turn left onto Church Walk, heading east, for 200 m to 50,30",
      "  5. Turn right onto Park Road, heading south, for 200 m to 50,50",
      "  6. Turn right onto Park Road, heading west, for 400 m to 10,50",
    ]
  })
}
