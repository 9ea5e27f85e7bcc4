import ./doodle as doodles
import ./town as towns

const square = "0,0 1,0 1,1 0,1 0,0"

fn plan_for(streets: Str, drawing: Str, meters: Meters) -> Plan {
  town = towns.parse("town 60 40 10\n{streets}")
  plan(town, doodles.parse(drawing, 21), Request { meters, rotations: 4, sizes: 2 })
}

test "the square block is chosen over the crooked one" {
  found = plan_for("Bent: 2,2 21,4 22,22 4,20 2,2\nTrue: 30,5 50,5 50,25 30,25 30,5", square, 800)
  expect (found.route.meters(), found.score, found.pose.degrees) == (800, 0, 0.0)
  expect found.route.start() == Cell { x: 30, y: 5 }
  expect found.gap < 0.001
}

test "the doodle is turned to fit the streets" {
  found = plan_for("Hook: 30,5 10,5 10,15", "0,0 0,2 1,2", 300)
  expect (found.route.meters(), found.pose.degrees) == (300, 90.0)
}

test "a perfect match that can't be run loses to one that can" {
  apart = "N: 31,5 49,5\nE: 50,6 50,24\nS: 49,25 31,25\nW: 30,24 30,6"
  expect plan_for(apart, square, 800) fails :no_streets_follow_it
  expect plan_for("{apart}\nBent: 2,2 21,4 22,22 4,20 2,2", square, 800).route.start().x < 30
}

test "it says why there's no route" {
  expect plan_for("", square, 800) fails :no_streets_follow_it
  expect plan_for("A: 0,0 9,9", square, each(5000, 10_000_000)) fails :doodle_too_large

  zigzag = List.filled_by(41, x => "{x},{x % 2 * 2}").join(" ")
  expect plan_for("A: {zigzag}", "0,0 1,0", 400) fails :wrong_length
}

expect [799, 800, 1200, 1201].map(meters => is_about(meters, 1000)) == [false, true, true, false]
expect all_poses(Request { meters: 8000 }, towns.parse("town 500 500 10")).size == 192
