// Runs the real main on a simulated machine. The tests of what `route` finds are in commands/, a
// file for each subject, and share these helpers.
import server/scenarios { CommandResult, run_command, write_file }
import ./sample_doodles { square }

pub fn with_tool(scene: fn()) {
  scenarios.run(
    main,
    autostart: false,
    files: [
      ("hook", "0,0 0,2 1,2"),
      ("square", square),
      ("village", "town 30 30 10\nHigh Street: 5,2 5,22 5,28\nMill Lane: 5,22 15,22"),
    ],
    scene,
  )
}

pub fn refusal(exit_code: u8, message: Str) -> CommandResult {
  CommandResult { exit_code, stderr: "doodlejog: {message}\n" }
}

pub const out_of_range = "none of the best matches can be run from home along connected streets, without going more than 20% over that distance"

pub data Printed {
  map: List<(Int, Text)>,  // each line, after how many times it comes in a row
  legend: Text,
  words: Text,  // the summary and the directions
}

// Runs `route` on these two files, and expects it to find one.
pub fn printed_for(drawing: Str, streets: Str, options: Str) -> Printed {
  write_file("doodle.txt", drawing)
  write_file("town.txt", streets)
  run = run_command("route doodle.txt town.txt {options}")
  expect (run.exit_code, run.stderr) == (0, "")
  (top, some(words)) = run.stdout.cut_text("m across.\n\n") else panic("there's no legend")
  (map, some(legend)) = top.cut_last('\n') else panic("there's no map")
  rows = map.split('\n').list()
  Printed {
    map: rows.chunks_by(row => row).map(same => (Int(same.size), "{same[0]}")),
    legend: "{legend}m across.",
    words,
  }
}

test "`town` prints a town file" with scenarios {
  with_tool(() => {
    expect run_command("town --seed 3 --size 60")
      == CommandResult { stdout: town_maker.make(3, 60) }
    expect run_command("town --size 49").exit_code == 2
  })
}

test "a seed and a size always make the same town" with scenarios {
  with_tool(() => {
    expect run_command("town --seed 3 --size 50").stdout == """
      town 50 50 10
      Birch Street: 1,8 11,7 19,4
      Cedar Street: 9,16 18,15 28,12
      Elm Street: 1,38 10,37
      3rd Avenue: 11,7 9,16 10,37
      4th Avenue: 19,4 18,15
      5th Avenue: 28,2 28,12

      """
  })
}

test "bad files and options end with 2" with scenarios {
  with_tool(() => {
    expect run_command("route hook nowhere --km 1")
      == refusal(2, "\"nowhere\": no such file or folder")
    expect run_command("route village hook --km 1")
      == refusal(2, "village:1: expected a point such as `3,4.5`, but found `town`")
    for options in [
      "",
      "--km 0",
      "--km nan",
      "--km 1e9",
      "--km 1 --points 2",
      "--km 1 --points 258",
      "--km 1 --sizes 0",
    ] {
      expect run_command("route hook village {options}".trim()).exit_code == 2
    }
  })
}
