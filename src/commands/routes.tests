// Runs that may start anywhere: their maps, summaries and directions, and why there may be none.
import server/scenarios { run_command, write_file }
import ../main { printed_for, refusal, with_tool }
import ../sample_doodles { square }
import ../sample_streets { grid }

test "`route` prints a map, a summary and directions" with scenarios {
  with_tool(() => {
    run = run_command("route hook village --km 0.3 --rotations 2 --points 7")
    expect (run.exit_code, run.stderr) == (0, "")
    (map, rest) = run.stdout.cut_text("m across.\n\n")
    expect map.lines().size == 39 and map.contains("▀▀▀▀F")
    expect rest == """
      Length:  300 m
      Start:   5,2 (High Street)
      Finish:  15,22 (Mill Lane)
      Doodle:  turned 0 degrees clockwise, with a stroke of 300 m
      Match:   chamfer score 0, and the route is typically 0 m off the doodle

        1. Start on High Street, heading south, for 200 m to 5,22
        2. Turn left onto Mill Lane, heading east, for 100 m to 15,22

      """
  })
}

test "the doodle is turned to fit, and lengths go by the town's scale" with scenarios {
  with_tool(() => {
    streets = """
      # Cells of 25 m
      town 40 30 25
      Quay Street: 30,5 10,5
      Net Lane: 10,5 10,15
      """
    printed = printed_for("# A hook\n0,0 0,2\n1,2\n", streets, "--km 0.75")
    expect printed.map == [
      (2, ""),
      (1, "     ▄▄▄▄▄▄▄▄▄▄▄▄▄▄▄▄▄▄▄▄▄▄▄▄▄▄▄▄▄▄▄▄▄▄▄▄▄▄▄▄▄▄▄▄▄▄▄▄▄▄▄▄▄▄▄▄▄▄▄▄▄▄▄▄▄S"),
      (16, "     █"),
      (1, "     F"),
      (2, ""),
    ]

    expect printed.legend == "S start, F finish, █ route, · streets. North is up. 580 m across."

    expect printed.words == """
      Length:  750 m
      Start:   30,5 (Quay Street)
      Finish:  10,15 (Net Lane)
      Doodle:  turned 90 degrees clockwise, with a stroke of 750 m
      Match:   chamfer score 0, and the route is typically 0 m off the doodle

        1. Start on Quay Street, heading west, for 500 m to 10,5
        2. Turn left onto Net Lane, heading south, for 250 m to 10,15

      """
  })
}

test "a route goes up a dead end and back where the doodle does" with scenarios {
  with_tool(() => {
    streets = """
      town 110 60 10
      Oak Street: 5,45 35,45
      Elm Rise: 35,45 65,15
      The Close: 65,15 65,5
      Fir Hill: 65,15 95,45
      Ash Walk: 95,45 55,45
      """
    drawing = "0,40 30,40 60,10 60,0 60,10 90,40 50,40"
    printed = printed_for(drawing, streets, "--km 1.75 --rotations 1 --sizes 1")
    expect printed.map == [
      (2, ""),
      (1, "                                                ▄"),
      (3, "                                                █"),
      (1, "                                               ▄▀▄"),
      (1, "                                             ▄▀   ▀▄"),
      (1, "                                           ▄▀       ▀▄"),
      (1, "                                         ▄▀           ▀▄"),
      (1, "                                       ▄▀               ▀▄"),
      (1, "                                      █                   ▀▄"),
      (1, "                                    ▄▀                      ▀▄"),
      (1, "                                  ▄▀                          ▀▄"),
      (1, "                                ▄▀                              ▀▄"),
      (1, "                              ▄▀                                  ▀▄"),
      (1, "                            ▄▀                                      ▀▄"),
      (1, "     S▀▀▀▀▀▀▀▀▀▀▀▀▀▀▀▀▀▀▀▀▀▀             F▀▀▀▀▀▀▀▀▀▀▀▀▀▀▀▀▀▀▀▀▀▀▀▀▀▀▀▀▀"),
      (2, ""),
    ]

    expect printed.legend == "S start, F finish, █ route, · streets. North is up. 1044 m across."

    expect printed.words == """
      Length:  1749 m
      Start:   5,45 (Oak Street)
      Finish:  55,45 (Ash Walk)
      Doodle:  turned 0 degrees clockwise, with a stroke of 1750 m
      Match:   chamfer score 18, and the route is typically 0 m off the doodle

        1. Start on Oak Street, heading east, for 300 m to 35,45
        2. Bear left onto Elm Rise, heading northeast, for 424 m to 65,15
        3. Bear left onto The Close, heading north, for 100 m to 65,5
        4. Turn around onto The Close, heading south, for 100 m to 65,15
        5. Bear left onto Fir Hill, heading southeast, for 425 m to 95,45
        6. Turn sharply right onto Ash Walk, heading west, for 400 m to 55,45

      """
  })
}

test "of a grid's equal squares, the one in the northwest is run" with scenarios {
  with_tool(() => {
    streets = "town 161 161 10\n{grid(0, 0, 160, 160, 8)}"
    printed = printed_for(square, streets, "--km 1.28 --rotations 1 --sizes 1")
    expect printed.map == [
      (2, ""),
      (1, "     S▄▄▄▄▄▄▄▄▄▄▄▄▄▄▄▄▄▄▄▄▄▄▄▄▄▄▄▄▄▄▄▄▄▄▄▄▄▄▄▄▄▄▄▄▄▄▄▄▄▄▄▄▄▄▄▄▄▄▄▄▄▄▄▄▄·····"),
      (7, "     █               ·                ·               ·               █"),
      (1, "     █································································█·····"),
      (8, "     █               ·                ·               ·               █"),
      (1, "     █································································█·····"),
      (7, "     █               ·                ·               ·               █"),
      (1, "     █································································█·····"),
      (7, "     █               ·                ·               ·               █"),
      (1, "     ▀▀▀▀▀▀▀▀▀▀▀▀▀▀▀▀▀▀▀▀▀▀▀▀▀▀▀▀▀▀▀▀▀▀▀▀▀▀▀▀▀▀▀▀▀▀▀▀▀▀▀▀▀▀▀▀▀▀▀▀▀▀▀▀▀▀·····"),
      (2, "     ·               ·                ·               ·               ·"),
    ]

    expect printed.legend == "S start and finish, █ route, · streets. North is up. 371 m across."

    expect printed.words == """
      Length:  1280 m
      Start:   0,0 (Row 0 and Lane 0)
      Finish:  back at the start
      Doodle:  turned 0 degrees clockwise, with a stroke of 1280 m
      Match:   chamfer score 0, and the route is typically 0 m off the doodle

        1. Start on Row 0, heading east, for 320 m to 32,0
        2. Turn right onto Lane 32, heading south, for 320 m to 32,32
        3. Turn right onto Row 32, heading west, for 320 m to 0,32
        4. Turn right onto Lane 0, heading north, for 320 m to 0,0

      """
  })
}

test "the legend says so when the S hides the F" with scenarios {
  with_tool(() => {
    ring = "0,0 200,0 200,200 0,200 0,1"
    printed = printed_for(ring, "town 210 210 10\nRing Road: {ring}", "--km 7.99 --rotations 1")
    expect printed.legend
      == "S start (the finish is beside it), █ route, · streets. North is up. 2320 m across."
    expect printed.words == """
      Length:  7990 m
      Start:   0,0 (Ring Road)
      Finish:  0,1 (Ring Road)
      Doodle:  turned 0 degrees clockwise, with a stroke of 7990 m
      Match:   chamfer score 0, and the route is typically 0 m off the doodle

        1. Start on Ring Road, heading east, for 2000 m to 200,0
        2. Turn right onto Ring Road, heading south, for 2000 m to 200,200
        3. Turn right onto Ring Road, heading west, for 2000 m to 0,200
        4. Turn right onto Ring Road, heading north, for 1990 m to 0,1

      """
  })
}

test "the directions say which fork to take" with scenarios {
  with_tool(() => {
    streets = "town 110 20 10\nOak: 0,5 100,5\nOak: 0,5 50,7 100,5\n"
    expect printed_for("0,0 1,0", streets, "--km 1 --rotations 1").words.lines().last()
      == "  1. Start on Oak, heading east, for 1000 m straight to 100,5"
  })
}

test "a loop may be drawn from partway along a side, and isn't turned for it" with scenarios {
  with_tool(() => {
    park = "town 60 60 10\nPark Road: 10,10 50,10 50,50 10,50 10,10\n"
    options = each("--km 1.6 --rotations 1", "--km 1.6")
    printed = printed_for("3,0 8,0 8,8 0,8 0,0 3,0", park, options)
    expect printed.legend == "S start and finish, █ route, · streets. North is up. 464 m across."
    expect printed.words == """
      Length:  1600 m
      Start:   10,10 (Park Road)
      Finish:  back at the start
      Doodle:  turned 0 degrees clockwise, with a stroke of 1600 m
      Match:   chamfer score 0, and the route is typically 0 m off the doodle

        1. Start on Park Road, heading east, for 400 m to 50,10
        2. Turn right onto Park Road, heading south, for 400 m to 50,50
        3. Turn right onto Park Road, heading west, for 400 m to 10,50
        4. Turn right onto Park Road, heading north, for 400 m to 10,10

      """
  })
}

test "a loop starts at its nearest point to the doodle's first, even one behind it" with scenarios {
  with_tool(() => {
    streets = """
      town 70 70 10
      Mill Lane: 10,50 10,10 30,10
      Church Walk: 30,10 30,30 50,30
      Park Road: 50,30 50,50 10,50
      """
    expect printed_for("0,5 0,0 4,0 4,4 8,4 8,8 0,8 0,5", streets, "--km 1.6").words == """
      Length:  1600 m
      Start:   10,50 (Mill Lane and Park Road)
      Finish:  back at the start
      Doodle:  turned 0 degrees clockwise, with a stroke of 1600 m
      Match:   chamfer score 0, and the route is typically 0 m off the doodle

        1. Start on Mill Lane, heading north, for 400 m to 10,10
        2. Turn right onto Mill Lane, heading east, for 200 m to 30,10
        3. Turn right onto Church Walk, heading south, for 200 m to 30,30
        4. Turn left onto Church Walk, heading east, for 200 m to 50,30
        5. Turn right onto Park Road, heading south, for 200 m to 50,50
        6. Turn right onto Park Road, heading west, for 400 m to 10,50

      """
  })
}

test "`route` says so when there's no route, and prints none" with scenarios {
  with_tool(() => {
    expect run_command("route square village --km 0.6 --rotations 1 --points 9")
      == refusal(1, "no route found: none of the best matches can be run along connected streets")
    expect run_command("route hook village --km 5")
      == refusal(1, "no route found: at that distance, the doodle doesn't fit in the town")

    zigzag = List.filled_by(41, x => "{x},{x % 2 * 2}").join(" ")
    write_file("switchbacks", "town 60 40 10\nA: {zigzag}")
    write_file("dash", "0,0 1,0")
    expect run_command("route dash switchbacks --km 0.4 --rotations 1 --sizes 2 --points 21")
      == refusal(
        1,
        "no route found: none of the best matches can be run within 20% of that distance",
      )
  })
}

test "a route can't turn from a road onto a bridge over it" with scenarios {
  with_tool(() => {
    write_file("corner", "0,0 1,0 1,1")
    write_file("bridge", "town 50 50 10\nLow Road: 0,20 40,20\nHigh Bridge: 20,0 20,40")
    expect run_command("route corner bridge --km 0.4 --rotations 1 --sizes 1")
      == refusal(1, "no route found: none of the best matches can be run along connected streets")
  })
}

test "a loop that's too large for the town has no route" with scenarios {
  with_tool(() => {
    write_file("park", "town 60 60 10\nPark Road: 10,10 50,10 50,50 10,50 10,10")
    expect run_command("route square park --km 5")
      == refusal(1, "no route found: at that distance, the doodle doesn't fit in the town")
  })
}
