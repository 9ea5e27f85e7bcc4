// Keeping off streets with `--avoid`.
import server/scenarios { read_file, run_command, write_file }
import ../main { printed_for, refusal, with_tool }
import ../sample_doodles { square }

const two_blocks = """
  town 120 60 10
  High Street: 5,5 30,5
  East Road: 30,5 30,30
  South Street: 30,30 5,30
  West Road: 5,30 5,5
  Park Row: 70,20 82,20 95,20
  Mill Lane, Upper: 95,20 95,45
  Church Walk: 95,45 82,45 70,45
  Orchard Way: 70,45 70,20
  High Street: 30,5 82,5 82,20 82,45
  """

test "an avoided street is crossed, and is still on the map" with scenarios {
  with_tool(() => {
    printed =
      printed_for(square, two_blocks, `--km 1 --rotations 1 --sizes 1 --avoid "High Street"`)
    expect printed.map == [
      (2, "                                    ·"),
      (1, "     S▄▄▄▄▄▄▄▄▄▄▄▄▄▄▄▄▄▄▄▄▄▄▄▄▄▄▄▄▄▄▄▄▄▄▄▄▄▄▄▄▄▄▄▄▄▄▄▄▄▄▄▄▄▄▄▄▄▄▄▄▄▄▄▄▄"),
      (32, "     █                              ·                                 █"),
      (1, "     ▀▀▀▀▀▀▀▀▀▀▀▀▀▀▀▀▀▀▀▀▀▀▀▀▀▀▀▀▀▀▀▀▀▀▀▀▀▀▀▀▀▀▀▀▀▀▀▀▀▀▀▀▀▀▀▀▀▀▀▀▀▀▀▀▀▀"),
      (2, ""),
    ]

    expect printed.legend == "S start and finish, █ route, · streets. North is up. 290 m across."

    expect printed.words == """
      Length:  1000 m
      Start:   70,20 (Park Row and Orchard Way)
      Finish:  back at the start
      Doodle:  turned 0 degrees clockwise, with a stroke of 1000 m
      Match:   chamfer score 0, and the route is typically 0 m off the doodle

        1. Start on Park Row, heading east, for 250 m to 95,20
        2. Turn right onto Mill Lane, Upper, heading south, for 250 m to 95,45
        3. Turn right onto Church Walk, heading west, for 250 m to 70,45
        4. Turn right onto Orchard Way, heading north, for 250 m to 70,20

      """
  })
}

test "a name to avoid may hold a comma" with scenarios {
  with_tool(() => {
    options = `--km 1 --rotations 1 --sizes 1 --avoid "Mill Lane, Upper"`
    printed = printed_for(square, two_blocks, options)
    expect printed.map == [
      (2, ""),
      (1, "     S▄▄▄▄▄▄▄▄▄▄▄▄▄▄▄▄▄▄▄▄▄▄▄▄▄▄▄▄▄▄▄▄▄▄▄▄▄▄▄▄▄▄▄▄▄▄▄▄▄▄▄▄▄▄▄▄▄▄▄▄▄▄▄▄▄·····"),
      (32, "     █                                                                █"),
      (1, "     ▀▀▀▀▀▀▀▀▀▀▀▀▀▀▀▀▀▀▀▀▀▀▀▀▀▀▀▀▀▀▀▀▀▀▀▀▀▀▀▀▀▀▀▀▀▀▀▀▀▀▀▀▀▀▀▀▀▀▀▀▀▀▀▀▀▀"),
      (2, ""),
    ]

    expect printed.legend == "S start and finish, █ route, · streets. North is up. 290 m across."

    expect printed.words == """
      Length:  1000 m
      Start:   5,5 (High Street and West Road)
      Finish:  back at the start
      Doodle:  turned 0 degrees clockwise, with a stroke of 1000 m
      Match:   chamfer score 0, and the route is typically 0 m off the doodle

        1. Start on High Street, heading east, for 250 m to 30,5
        2. Turn right onto East Road, heading south, for 250 m to 30,30
        3. Turn right onto South Street, heading west, for 250 m to 5,30
        4. Turn right onto West Road, heading north, for 250 m to 5,5

      """
  })
}

test "every name is avoided, in any order and however often it's given" with scenarios {
  with_tool(() => {
    write_file("blocks", two_blocks)
    (high, mill) = (`--avoid "High Street"`, `--avoid "Mill Lane, Upper"`)
    command = "route square blocks --km 1 --rotations 1 --sizes 1"
    expect run_command("{command} {high} {high}") == run_command("{command} {high}")
    for options in ["{high} {mill}", "{mill} {high}", "{mill} {high} {mill}"] {
      expect run_command("{command} {options} --svg map.svg")
        == refusal(1, "no route found: none of the best matches can be run along connected streets")
      expect read_file("map.svg") is none
    }
  })
}

test "a name that the town doesn't list ends with 2, and is quoted" with scenarios {
  with_tool(() => {
    write_file("blocks", two_blocks)
    command = "route square blocks --km 1 --rotations 1 --sizes 1"
    for name in ["high street", "High", "High Street ", "Mill Lane", "", "Route 9"] {
      slip = "--avoid \"{name}\""
      for options in [slip, "--avoid \"East Road\" {slip} --from 5,5"] {
        expect run_command("{command} {options}")
          == refusal(2, "--avoid: the town has no street called \"{name}\"")
      }
    }
  })
}

test "listing a piece again, under a name that isn't avoided, changes nothing" with scenarios {
  with_tool(() => {
    streets = "{two_blocks}\nRoute 9: 2,5 5,5"
    options = "--km 1 --rotations 1 --sizes 1 --avoid \"{each("High Street", "Church Walk")}\""
    expect printed_for(square, "{streets} 30,5", options) == printed_for(square, streets, options)
  })
}

test "a stretch that an avoided road shares with another is closed" with scenarios {
  with_tool(() => {
    write_file(
      "shared",
      """
        town 60 60 10
        High Street: 10,10 35,10
        A1: 10,10 35,10 50,10
        East: 35,10 35,35
        South: 35,35 10,35
        West: 10,35 10,10
        """,
    )
    expect run_command("route square shared --km 1 --rotations 1 --sizes 1 --avoid A1")
      == refusal(1, "no route found: none of the best matches can be run along connected streets")
  })
}

test "a name that only a later listing has closes just that listing's pieces" with scenarios {
  with_tool(() => {
    name = each("Park Row", "High Street")
    streets = """
      town 120 60 10
      High Street: 5,5 30,5
      East Road: 30,5 30,30
      South Street: 30,30 5,30
      West Road: 5,30 5,5
      {name}: 70,20 95,20
      Mill Lane: 95,20 95,45
      Church Walk: 95,45 70,45
      Orchard Way: 70,45 70,20
      A1: 30,5 5,5
      """
    printed = printed_for(square, streets, "--km 1 --rotations 1 --sizes 1 --avoid A1")
    expect printed.map == [
      (2, ""),
      (1, "     S▄▄▄▄▄▄▄▄▄▄▄▄▄▄▄▄▄▄▄▄▄▄▄▄▄▄▄▄▄▄▄▄▄▄▄▄▄▄▄▄▄▄▄▄▄▄▄▄▄▄▄▄▄▄▄▄▄▄▄▄▄▄▄▄▄"),
      (32, "     █                                                                █"),
      (1, "     ▀▀▀▀▀▀▀▀▀▀▀▀▀▀▀▀▀▀▀▀▀▀▀▀▀▀▀▀▀▀▀▀▀▀▀▀▀▀▀▀▀▀▀▀▀▀▀▀▀▀▀▀▀▀▀▀▀▀▀▀▀▀▀▀▀▀"),
      (2, ""),
    ]

    expect printed.legend == "S start and finish, █ route, · streets. North is up. 290 m across."

    expect printed.words == """
      Length:  1000 m
      Start:   70,20 ({name} and Orchard Way)
      Finish:  back at the start
      Doodle:  turned 0 degrees clockwise, with a stroke of 1000 m
      Match:   chamfer score 0, and the route is typically 0 m off the doodle

        1. Start on {name}, heading east, for 250 m to 95,20
        2. Turn right onto Mill Lane, heading south, for 250 m to 95,45
        3. Turn right onto Church Walk, heading west, for 250 m to 70,45
        4. Turn right onto Orchard Way, heading north, for 250 m to 70,20

      """
  })
}
