// Reading the two files, and streets that are listed more than once.
import server/scenarios { read_file, run_command, write_file }
import ../main { printed_for, refusal, with_tool }
import ../sample_streets { with_relistings }
import ../town_file
import ../town_maker

test "a mistake's line number counts the comments above it" with scenarios {
  with_tool(() => {
    write_file("house", "# A house\n0,10 0,4\n5;0 10,4\n")
    expect run_command("route house village --km 1.6")
      == refusal(2, "house:3: expected a point such as `3,4.5`, but found `5;0`")
  })
}

test "two lines that are run together are refused" with scenarios {
  with_tool(() => {
    write_file("joined", "town 40 40 10\nHigh Street: 5,2 5,22 5,38Mill Lane: 5,22 15,22 30,28\n")
    write_file("dash", "0,0 1,0")
    expect run_command("route dash joined --km 0.26")
      == refusal(2, "joined:2: a street's name holds a point, so a line break may be missing")
  })
}

test "a name may hold a colon and a number, and a file needs no final line break" with scenarios {
  with_tool(() => {
    streets = "town 60 20 10\nRoute 9: 2nd Bridge: 5,5 45,5"
    expect printed_for("0,0 1,0", streets, "--km 0.4 --rotations 1").words.lines().last()
      == "  1. Start on Route 9: 2nd Bridge, heading east, for 400 m to 45,5"
  })
}

test "a street that's listed again keeps its first name" with scenarios {
  with_tool(() => {
    streets = "town 60 20 10\nOak: 5,5 25,5 45,5\nRoute 9: 45,5 25,5 5,5\n"
    expect printed_for("0,0 1,0", streets, "--km 0.4 --rotations 1").words == """
      Length:  400 m
      Start:   5,5 (Oak)
      Finish:  45,5 (Oak)
      Doodle:  turned 0 degrees clockwise, with a stroke of 400 m
      Match:   chamfer score 0, and the route is typically 0 m off the doodle

        1. Start on Oak, heading east, for 400 m to 45,5

      """
  })
}

test "each piece takes the name of its own first listing" with scenarios {
  with_tool(() => {
    streets = "town 60 20 10\nOak: 5,5 25,5\nRoute 9: 45,5 25,5 5,5\nElm: 25,5 45,5\n"
    expect printed_for("0,0 1,0", streets, "--km 0.4 --rotations 1").words == """
      Length:  400 m
      Start:   5,5 (Oak)
      Finish:  45,5 (Route 9)
      Doodle:  turned 0 degrees clockwise, with a stroke of 400 m
      Match:   chamfer score 0, and the route is typically 0 m off the doodle

        1. Start on Oak, heading east, for 200 m to 25,5
        2. Continue on Route 9, heading east, for 200 m to 45,5

      """
  })
}

test "listing pieces again changes nothing that's printed or saved" (
  seed: u8,
  relistings: [(u8, u8, u8, Bool); 12],
  avoided: u8?,
) with scenarios {
  once = town_maker.make(seed, 90)
  names = town_file.parse(once).street_names
  avoid = if avoided is some(pick) { " --avoid \"{names[Int(pick) % names.size]}\"" } else { "" }
  with_tool(() => {
    drawing = if seed % 2 == 0 { "hook" } else { "square" }
    command =
      "route {drawing} streets --km 1.2 --rotations 2 --sizes 2 --points 13 --svg map.svg" + avoid
    write_file("streets", once)
    expected = (run_command(command), read_file("map.svg"))
    write_file("streets", with_relistings(once, relistings))
    expect (run_command(command), read_file("map.svg")) == expected
  })
}
