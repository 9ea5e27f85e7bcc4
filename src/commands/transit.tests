// A higher `--transit` mustn't cost a good picture.
import server/scenarios
import ../main { printed_for, with_tool }
import ../sample_streets { grid }

const boot = "0,0 1,0 1,1 2,1 2,2 0,2 0,0"

const boot_town = """
  town 820 360 10
  North Street: 40,40 165,40
  Upper Lane: 165,40 165,165
  Middle Street: 165,165 290,165
  East Road: 290,165 290,170 294,176 294,230 294,279 290,285 290,290
  South Street: 290,290 40,290
  West Road: 40,290 40,285 36,279 36,176 40,170 40,40
  """

test "a large loop by home beats small ones in a distant grid, at any transit" with scenarios {
  with_tool(() => {
    streets = "{boot_town}\nLong Road: 294,230 320,230 674,230\n{grid(674, 110, 710, 350, 6)}"
    (options, offset) = each(("320,230 --transit 90", ""), ("321,228", ", 22 m from 321,228"))
    printed = printed_for(boot, streets, "--km 10 --from {options}")
    expect printed.map == [
      (2, ""),
      (1, "      ▄▄▄▄▄▄▄▄▄▄▄▄▄▄▄▄▄▄▄▄▄▄▄▄▄▄▄▄▄▄"),
      (14, "      █                            █"),
      (1, "     ▄█                            ▀▀▀▀▀▀▀▀▀▀▀▀▀▀▀▀▀▀▀▀▀▀▀▀▀▀▀▀█▄"),
      (6, "     █                                                          █"),
      (1, "     █                                                          █░░░░░S·····"),
      (5, "     █                                                          █"),
      (1, "     █▄                                                        ▄█"),
      (1, "      ▀▀▀▀▀▀▀▀▀▀▀▀▀▀▀▀▀▀▀▀▀▀▀▀▀▀▀▀▀▀▀▀▀▀▀▀▀▀▀▀▀▀▀▀▀▀▀▀▀▀▀▀▀▀▀▀▀▀"),
      (3, ""),
    ]

    expect printed.legend
      == "S start and finish, █ route, ░ way out and back, · streets. North is up. 3294 m across."

    expect printed.words == """
      Length:  10568 m (260 m out, 10048 m drawing, 260 m back)
      Start:   320,230 (Long Road){offset}
      Finish:  back at the start
      Doodle:  turned 0 degrees clockwise, with a stroke of 10000 m
      Match:   chamfer score 254, and the route is typically 19 m off the doodle

        1. Start on Long Road, heading west, for 260 m to 294,230
           Drawing starts here.
        2. Turn left onto East Road, heading south, for 612 m to 290,290
        3. Turn right onto South Street, heading west, for 2500 m to 40,290
        4. Turn right onto West Road, heading north, for 2524 m to 40,40
        5. Turn right onto North Street, heading east, for 1250 m to 165,40
        6. Turn right onto Upper Lane, heading south, for 1250 m to 165,165
        7. Turn left onto Middle Street, heading east, for 1250 m to 290,165
        8. Turn right onto East Road, heading south, for 662 m to 294,230
           Drawing ends here.
        9. Turn left onto Long Road, heading east, for 260 m to 320,230

      """
  })
}

test "a large open drawing by home beats small ones in a distant grid" with scenarios {
  with_tool(() => {
    streets = """
      town 820 360 10
      North Street: 240,40 40,40
      West Road: 40,40 40,90 36,96 36,234 40,240 40,290
      South Street: 40,290 340,290
      East Road: 340,290 340,240 344,234 344,96 340,90 340,40
      Mill Lane: 240,40 290,20 340,40
      Long Road: 290,20 400,20 598,140
      {grid(598, 20, 634, 260, 6)}
      """
    options = "--km 10 --from 290,20 --transit 90"
    printed = printed_for("4,0 0,0 0,5 6,5 6,0", streets, options)
    expect printed.map == [
      (2, ""),
      (1, "                                                          ░S░···············"),
      (1, "                                                    ░░░░░░   ░░░░░░"),
      (1, "      ▄▄▄▄▄▄▄▄▄▄▄▄▄▄▄▄▄▄▄▄▄▄▄▄▄▄▄▄▄▄▄▄▄▄▄▄▄▄▄▄▄▄▄░░░               ░░▄"),
      (5, "      █                                                              █"),
      (1, "     █▀                                                              ▀█"),
      (15, "     █                                                                █"),
      (5, "      █                                                              █"),
      (1, "      ▀▀▀▀▀▀▀▀▀▀▀▀▀▀▀▀▀▀▀▀▀▀▀▀▀▀▀▀▀▀▀▀▀▀▀▀▀▀▀▀▀▀▀▀▀▀▀▀▀▀▀▀▀▀▀▀▀▀▀▀▀▀▀▀"),
      (2, ""),
    ]

    expect printed.legend
      == "S start and finish, █ route, ░ way out and back, · streets. North is up. 3573 m across."

    expect printed.words == """
      Length:  11125 m (539 m out, 10048 m drawing, 538 m back)
      Start:   290,20 (Mill Lane and Long Road)
      Finish:  back at the start
      Doodle:  turned 0 degrees clockwise, with a stroke of 10000 m
      Match:   chamfer score 341, and the route is typically 21 m off the doodle

        1. Start on Mill Lane, heading west, for 539 m to 240,40
           Drawing starts here.
        2. Bear right onto North Street, heading west, for 2000 m to 40,40
        3. Turn left onto West Road, heading south, for 2524 m to 40,290
        4. Turn left onto South Street, heading east, for 3000 m to 340,290
        5. Turn left onto East Road, heading north, for 2524 m to 340,40
           Drawing ends here.
        6. Turn left onto Mill Lane, heading west, for 538 m to 290,20

      """
  })
}

test "of just two sizes, a large loop by home beats small ones in a distant grid" with scenarios {
  with_tool(() => {
    streets = """
      town 820 360 10
      North Street: 40,40 165,40
      Upper Lane: 165,40 165,165
      Middle Street: 165,165 290,165
      East Road: 290,165 290,175 298,185 298,230 298,270 290,280 290,290
      South Street: 290,290 40,290
      West Road: 40,290 40,280 32,270 32,185 40,175 40,40
      Long Road: 298,230 320,230 570,230
      {grid(570, 150, 730, 310, 8)}
      """
    printed = printed_for(boot, streets, "--km 10 --from 320,230 --transit 70 --sizes 2")
    expect printed.map == [
      (2, ""),
      (1, "       ▄▄▄▄▄▄▄▄▄▄▄▄▄▄▄▄▄▄▄▄▄▄▄▄▄▄▄▄▄"),
      (13, "       █                           █"),
      (1, "       █                           █▄▄▄▄▄▄▄▄▄▄▄▄▄▄▄▄▄▄▄▄▄▄▄▄▄▄▄▄"),
      (1, "       █                                                       █"),
      (1, "     ▄▀                                                         ▀▄"),
      (5, "     █                                                           █"),
      (1, "     █                                                           █░░░░S·····"),
      (4, "     █                                                           █"),
      (1, "     ▀▄▄                                                       ▄▄▀"),
      (1, "       █                                                       █"),
      (1, "       ▀▀▀▀▀▀▀▀▀▀▀▀▀▀▀▀▀▀▀▀▀▀▀▀▀▀▀▀▀▀▀▀▀▀▀▀▀▀▀▀▀▀▀▀▀▀▀▀▀▀▀▀▀▀▀▀▀"),
      (2, ""),
    ]

    expect printed.legend
      == "S start and finish, █ route, ░ way out and back, · streets. North is up. 3341 m across."

    expect printed.words == """
      Length:  10552 m (220 m out, 10112 m drawing, 220 m back)
      Start:   320,230 (Long Road)
      Finish:  back at the start
      Doodle:  turned 0 degrees clockwise, with a stroke of 10000 m
      Match:   chamfer score 434, and the route is typically 34 m off the doodle

        1. Start on Long Road, heading west, for 220 m to 298,230
           Drawing starts here.
        2. Turn left onto East Road, heading south, for 628 m to 290,290
        3. Turn right onto South Street, heading west, for 2500 m to 40,290
        4. Turn right onto West Road, heading north, for 2556 m to 40,40
        5. Turn right onto North Street, heading east, for 1250 m to 165,40
        6. Turn right onto Upper Lane, heading south, for 1250 m to 165,165
        7. Turn left onto Middle Street, heading east, for 1250 m to 290,165
        8. Turn right onto East Road, heading south, for 678 m to 298,230
           Drawing ends here.
        9. Turn left onto Long Road, heading east, for 220 m to 320,230

      """
  })
}

test "a small, distant drawing wins when it's the closest" with scenarios {
  with_tool(() => {
    streets = """
      {boot_town}
      Long Road: 294,230 320,230 712,230
      Court North: 712,216 721,216
      Court Lane: 721,216 721,225
      Court Middle: 721,225 730,225
      Court East: 730,225 730,234
      Court South: 730,234 712,234
      Court West: 712,234 712,230 712,216
      """
    printed = printed_for(boot, streets, "--km 10 --from 320,230 --transit 90")
    expect printed.map == [
      (2, " ·"),
      (1, " ·                                                                 ▄▄▄"),
      (1, " ····S░░░░░░░░░░░░░░░░░░░░░░░░░░░░░░░░░░░░░░░░░░░░░░░░░░░░░░░░░░░░░█ ▀█"),
      (1, " ·                                                                 ▀▀▀▀"),
      (2, " ·"),
    ]

    expect printed.legend
      == "S start and finish, █ route, ░ way out and back, · streets. North is up. 4756 m across."

    expect printed.words == """
      Length:  8560 m (3920 m out, 720 m drawing, 3920 m back)
      Start:   320,230 (Long Road)
      Finish:  back at the start
      Doodle:  turned 0 degrees clockwise, with a stroke of 720 m
      Match:   chamfer score 0, and the route is typically 0 m off the doodle

        1. Start on Long Road, heading east, for 3920 m to 712,230
           Drawing starts here.
        2. Turn left onto Court West, heading north, for 140 m to 712,216
        3. Turn right onto Court North, heading east, for 90 m to 721,216
        4. Turn right onto Court Lane, heading south, for 90 m to 721,225
        5. Turn left onto Court Middle, heading east, for 90 m to 730,225
        6. Turn right onto Court East, heading south, for 90 m to 730,234
        7. Turn right onto Court South, heading west, for 180 m to 712,234
        8. Turn right onto Court West, heading north, for 40 m to 712,230
           Drawing ends here.
        9. Turn left onto Long Road, heading west, for 3920 m to 320,230

      """
  })
}
