// These tests run the real main on a simulated machine.
import server/scenarios { CommandResult, run_command }

fn with_tool(scene: fn()) { scenarios.run(main, autostart: false, scene) }

test "`town` prints a town file" with scenarios {
  with_tool(() => {
    expect run_command("town --seed 3 --size 60")
      == CommandResult { stdout: town_maker.make(3, 60) }
    expect run_command("town --size 49").exit_code == 2
  })
}
