// Runs with `--from`: home, the two ways and their limits.
import server/scenarios { read_file, run_command, write_file }
import ../main { out_of_range, printed_for, refusal, with_tool }
import ../sample_doodles { square }

const park_town =
  "town 70 60 10\nPark Road: 10,10 50,10 50,27 50,50 10,50 10,10\nHome Lane: 50,27 65,27"

const lane_town =
  "town 150 60 10\nPark Road: 10,10 46,10 46,46 10,46 10,10\nLong Lane: 46,46 136,46"

test "a loop is joined partway along a side" with scenarios {
  with_tool(() => {
    printed = printed_for(square, park_town, "--km 1.6 --rotations 1 --from 65,27 --sizes 1")
    expect printed.map == [
      (2, ""),
      (1, "     ▄▄▄▄▄▄▄▄▄▄▄▄▄▄▄▄▄▄▄▄▄▄▄▄▄▄▄▄▄▄▄▄▄▄▄▄▄▄▄▄▄▄▄▄▄▄▄▄"),
      (9, "     █                                              █"),
      (1, "     █                                              █░░░░░░░░░░░░░░░░░S"),
      (13, "     █                                              █"),
      (1, "     ▀▀▀▀▀▀▀▀▀▀▀▀▀▀▀▀▀▀▀▀▀▀▀▀▀▀▀▀▀▀▀▀▀▀▀▀▀▀▀▀▀▀▀▀▀▀▀▀"),
      (3, ""),
    ]

    expect printed.legend
      == "S start and finish, █ route, ░ way out and back, · streets. North is up. 638 m across."

    expect printed.words == """
      Length:  1900 m (150 m out, 1600 m drawing, 150 m back)
      Start:   65,27 (Home Lane)
      Finish:  back at the start
      Doodle:  turned 0 degrees clockwise, with a stroke of 1600 m
      Match:   chamfer score 0, and the route is typically 0 m off the doodle

        1. Start on Home Lane, heading west, for 150 m to 50,27
           Drawing starts here.
        2. Turn left onto Park Road, heading south, for 230 m to 50,50
        3. Turn right onto Park Road, heading west, for 400 m to 10,50
        4. Turn right onto Park Road, heading north, for 400 m to 10,10
        5. Turn right onto Park Road, heading east, for 400 m to 50,10
        6. Turn right onto Park Road, heading south, for 170 m to 50,27
           Drawing ends here.
        7. Turn left onto Home Lane, heading east, for 150 m to 65,27

      """
  })
}

test "home is the nearest listed point, and the way is the shortest" with scenarios {
  with_tool(() => {
    streets = """
      town 260 70 10
      Far Square: 5,5 45,5 45,45 5,45 5,5
      Long Road: 45,45 200,45
      Park Road: 200,15 240,15 240,33 240,42 240,55 200,55 200,45 200,15
      Home Lane: 245,33 245,37 245,42
      Short Cut: 245,42 240,42
      Long Way: 245,33 245,15 240,15
      """
    printed =
      printed_for("0,0 0,8 8,8 8,0 0,0", streets, "--km 1.6 --rotations 1 --from 246,35 --sizes 1")
    expect printed.map == [
      (2, ""),
      (1, "     ▄▄▄▄▄▄▄▄▄▄▄▄▄▄▄▄▄▄▄▄▄▄▄▄▄▄▄▄▄▄▄▄▄▄▄▄▄▄▄▄▄▄▄▄▄▄▄▄▄▄▄▄▄▄▄▄▄▄▄·······"),
      (12, "     █                                                         █      ·"),
      (1, "     █                                                         █      S"),
      (6, "     █                                                         █      ░"),
      (1, "     █                                                         █░░░░░░░"),
      (1, "     █                                                         █"),
      (1, "·····█                                                         █"),
      (6, "     █                                                         █"),
      (1, "     █▄▄▄▄▄▄▄▄▄▄▄▄▄▄▄▄▄▄▄▄▄▄▄▄▄▄▄▄▄▄▄▄▄▄▄▄▄▄▄▄▄▄▄▄▄▄▄▄▄▄▄▄▄▄▄▄▄█"),
      (3, ""),
    ]

    expect printed.legend
      == "S start and finish, █ route, ░ way out and back, · streets. North is up. 522 m across."

    expect printed.words == """
      Length:  1880 m (140 m out, 1600 m drawing, 140 m back)
      Start:   245,33 (Home Lane and Long Way), 22 m from 246,35
      Finish:  back at the start
      Doodle:  turned 0 degrees clockwise, with a stroke of 1600 m
      Match:   chamfer score 0, and the route is typically 0 m off the doodle

        1. Start on Home Lane, heading south, for 90 m to 245,42
        2. Turn right onto Short Cut, heading west, for 50 m to 240,42
           Drawing starts here.
        3. Turn right onto Park Road, heading north, for 270 m to 240,15
        4. Turn left onto Park Road, heading west, for 400 m to 200,15
        5. Turn left onto Park Road, heading south, for 400 m to 200,55
        6. Turn left onto Park Road, heading east, for 400 m to 240,55
        7. Turn left onto Park Road, heading north, for 130 m to 240,42
           Drawing ends here.
        8. Turn right onto Short Cut, heading east, for 50 m to 245,42
        9. Turn left onto Home Lane, heading north, for 90 m to 245,33

      """
  })
}

test "an open doodle is drawn from its first end, and left at its last" with scenarios {
  with_tool(() => {
    streets = """
      town 40 110 10
      West Street: 10,10 10,15 10,105
      Low Road: 10,105 30,105
      East Street: 30,105 30,15
      Top Road: 30,15 10,15
      """
    printed = printed_for("0,0 0,9 2,9 2,0", streets, "--km 2 --rotations 1 --from 10,10 --sizes 1")
    expect printed.map == [
      (2, ""),
      (1, "     S"),
      (1, "     ░"),
      (1, "     █░░░░░░░░░░░░░█"),
      (30, "     █             █"),
      (1, "     ▀▀▀▀▀▀▀▀▀▀▀▀▀▀▀"),
      (2, ""),
    ]

    expect printed.legend
      == "S start and finish, █ route, ░ way out and back, · streets. North is up. 352 m across."

    expect printed.words == """
      Length:  2300 m (50 m out, 2000 m drawing, 250 m back)
      Start:   10,10 (West Street)
      Finish:  back at the start
      Doodle:  turned 0 degrees clockwise, with a stroke of 2000 m
      Match:   chamfer score 0, and the route is typically 0 m off the doodle

        1. Start on West Street, heading south, for 50 m to 10,15
           Drawing starts here.
        2. Continue on West Street, heading south, for 900 m to 10,105
        3. Turn left onto Low Road, heading east, for 200 m to 30,105
        4. Turn left onto East Street, heading north, for 900 m to 30,15
           Drawing ends here.
        5. Turn left onto Top Road, heading west, for 200 m to 10,15
        6. Turn right onto West Street, heading north, for 50 m to 10,10

      """
  })
}

test "the ways are empty if home is on the loop" with scenarios {
  with_tool(() => {
    printed =
      printed_for(square, park_town, "--km 1.6 --rotations 1 --from 10,50 --transit 0 --sizes 1")
    expect printed.map == [
      (2, ""),
      (1, "     ▄▄▄▄▄▄▄▄▄▄▄▄▄▄▄▄▄▄▄▄▄▄▄▄▄▄▄▄▄▄▄▄▄▄▄▄▄▄▄▄▄▄▄▄▄▄▄▄▄▄▄▄▄▄▄▄▄▄▄▄▄▄▄▄▄▄"),
      (13, "     █                                                                █"),
      (1, "     █                                                                █·····"),
      (18, "     █                                                                █"),
      (1, "     S▀▀▀▀▀▀▀▀▀▀▀▀▀▀▀▀▀▀▀▀▀▀▀▀▀▀▀▀▀▀▀▀▀▀▀▀▀▀▀▀▀▀▀▀▀▀▀▀▀▀▀▀▀▀▀▀▀▀▀▀▀▀▀▀▀"),
      (2, ""),
    ]

    expect printed.legend == "S start and finish, █ route, · streets. North is up. 464 m across."

    expect printed.words == """
      Length:  1600 m (0 m out, 1600 m drawing, 0 m back)
      Start:   10,50 (Park Road)
      Finish:  back at the start
      Doodle:  turned 0 degrees clockwise, with a stroke of 1600 m
      Match:   chamfer score 0, and the route is typically 0 m off the doodle

           Drawing starts here.
        1. Start on Park Road, heading north, for 400 m to 10,10
        2. Turn right onto Park Road, heading east, for 400 m to 50,10
        3. Turn right onto Park Road, heading south, for 400 m to 50,50
        4. Turn right onto Park Road, heading west, for 400 m to 10,50
           Drawing ends here.

      """
  })
}

test "the smallest size leaves room for the ways" with scenarios {
  with_tool(() => {
    printed =
      printed_for(square, lane_town, "--km 4 --rotations 1 --from 136,46 --transit 50 --sizes 2")
    expect printed.map == [
      (2, ""),
      (1, "     ▄▄▄▄▄▄▄▄▄▄▄▄▄▄▄▄▄▄▄"),
      (8, "     █                 █"),
      (1, "     █▄▄▄▄▄▄▄▄▄▄▄▄▄▄▄▄▄█░░░░░░░░░░░░░░░░░░░░░░░░░░░░░░░░░░░░░░░░░░░░░░S"),
      (3, ""),
    ]

    expect printed.legend
      == "S start and finish, █ route, ░ way out and back, · streets. North is up. 1462 m across."

    expect printed.words == """
      Length:  3240 m (900 m out, 1440 m drawing, 900 m back)
      Start:   136,46 (Long Lane)
      Finish:  back at the start
      Doodle:  turned 0 degrees clockwise, with a stroke of 1440 m
      Match:   chamfer score 0, and the route is typically 0 m off the doodle

        1. Start on Long Lane, heading west, for 900 m to 46,46
           Drawing starts here.
        2. Continue on Park Road, heading west, for 360 m to 10,46
        3. Turn right onto Park Road, heading north, for 360 m to 10,10
        4. Turn right onto Park Road, heading east, for 360 m to 46,10
        5. Turn right onto Park Road, heading south, for 360 m to 46,46
           Drawing ends here.
        6. Turn left onto Long Lane, heading east, for 900 m to 136,46

      """
  })
}

test "a drawing that's too far from home is refused, and nothing is saved" with scenarios {
  with_tool(() => {
    write_file("lane", lane_town)
    options = "--km 4 --from 136,46 --rotations 1 --sizes 2 --svg map.svg"
    reason = "the best matches that can be run are too far from home along the streets"
    expect run_command("route square lane {options} --transit 44")
      == refusal(1, "no route found: {reason}. Try raising --transit")
    expect read_file("map.svg") is none
    expect run_command("route square lane {options} --transit 45").exit_code == 0
  })
}

test "`route` says why there's no run from home, and suggests more transit below 90"
    with scenarios {
  with_tool(() => {
    write_file("desert", "town 30 30 10")
    transit = each(0, 89, 90)
    advice = if transit == 90 { "" } else { ". Try raising --transit" }
    options = "--rotations 1 --sizes 1 --from 5,2 --transit {transit}"
    for (arguments, reason) in [
      ("village --km 400", "at that distance, the doodle doesn't fit in the town"),
      ("desert --km 1", "the town has no streets"),
      ("village --km 0.6", out_of_range),
    ] {
      expect run_command("route square {arguments} {options}")
        == refusal(1, "no route found: {reason}{advice}")
    }
  })
}

test "the 20% is about the whole run" with scenarios {
  with_tool(() => {
    write_file(
      "park",
      "town 90 60 10\nPark Road: 10,10 50,10 50,50 10,50 10,10\nLane: 50,10 66,10 67,10",
    )
    command = "route square park --km 1.6 --rotations 1 --sizes 1 --from"
    expect run_command("{command} 66,10").stdout.contains("Length:  1920 m (160 m out, ")
    expect run_command("{command} 67,10")
      == refusal(1, "no route found: {out_of_range}. Try raising --transit")

    // The drawing alone is too short for this distance.
    longer = "route square park --km 2.2 --transit 15 --rotations 1 --sizes 4 --from"
    too_short = "none of the best matches near home can be run within 20% of that distance"
    expect run_command("{longer} 66,10").stdout.contains("Length:  1920 m (160 m out, ")
    expect run_command("{longer} 50,10")
      == refusal(1, "no route found: {too_short}. Try raising --transit")
  })
}

test "a bad --from or --transit ends with 2, and is named" with scenarios {
  with_tool(() => {
    write_file("park", park_town)
    for (option, values) in [
      ("--from", "70,27 5,60 -1,5 5,-1 99999999999999999999,1 5 5, ,5 1.5,2 1,2,3 a,b"),
      ("--from 5,5 --transit", "-1 91 2.5 lots"),
      ("--transit", "30 0"),
    ] {
      for value in values.words() {
        run = run_command("route square park --km 1.6 {option} {value}")
        expect (run.exit_code, run.stdout) == (2, "")
        expect run.stderr.contains(option.words().last() else "")
      }
    }
  })
}
