// The picture that `--svg` saves.
import server/scenarios { read_file, run_command, write_file }
import ../main { refusal, with_tool }

test "--svg saves a picture of the route, with street names escaped" with scenarios {
  with_tool(() => {
    write_file("hamlet", "town 30 30 10\nA & <B>: 5,2 5,22 15,22")
    expect run_command("route hook hamlet --km 0.3 --rotations 1 --svg map.svg").exit_code == 0
    picture = read_file("map.svg") else panic("no picture was saved")
    expect picture.contains(`points="5,2 5,22 15,22"`)
    expect picture.contains("<title>A &amp; &lt;B&gt;</title>")
  })
}

test "--svg never replaces an input, and saves nothing without a route" with scenarios {
  with_tool(() => {
    for input in ["hook", "village"] {
      expect run_command("route hook village --km 0.3 --svg ./{input}")
        == refusal(2, "--svg would overwrite {input}")
    }

    expect run_command("route hook village --km 5 --svg map.svg").exit_code == 1
    expect read_file("map.svg") is none
    expect run_command("route hook village --km 0.3 --rotations 1 --svg no/map.svg").exit_code == 3
  })
}

test "--svg has just the drawing in red, and dashes each way that isn't empty" with scenarios {
  with_tool(() => {
    write_file("close", "town 40 110 10\nA: 10,10 10,15 10,105 30,105 30,15 10,15")
    write_file("cup", "0,0 0,9 2,9 2,0")
    y = each(10, 15)
    options = "--km 2 --rotations 1 --sizes 1 --from 10,{y} --svg map.svg"
    expect run_command("route cup close {options}").exit_code == 0
    picture = read_file("map.svg") else panic("no picture was saved")
    expect points_with(picture, "#e8452c") == ["10,15 10,105 30,105 30,15"]
    expect points_with(picture, "stroke-dasharray").join("; ")
      == if y == 10 { "10,10 10,15; 10,10 10,15 30,15" } else { "10,15 30,15" }
    expect picture.contains("<title>A run of {2500 - 20 * y} m</title>")
    expect picture.lines()
      .any(line => line.starts_with(`<circle cx="10" cy="` + "{y}\"") and line.contains("Start"))
    expect picture.contains(`viewBox="2.4 2.4 35.2 110.2"`) == (y == 10)
  })
}

// Returns the points of each of a picture's lines that has this text in its tag.
fn points_with(picture: Str, text: Str) -> List<Text> {
  picture.split('<').filter_map(tag => {
    if not tag.contains(text) { return none }
    "{(try tag.cut_text(`points="`).1).cut('"').0}"
  })
}
