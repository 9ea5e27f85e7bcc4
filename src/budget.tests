import ./town_file

// Each way is 14.1 m. The way back is printed as 14 m after a drawing of 20 m, and as 15 m after
// one of 28.3 m.
test "the ways keep to their limit both as they're printed and unrounded" {
  town = town_file.parse("town 20 20 10\nOak: 0,0 1,1 2,2\nElm: 1,1 2,1")
  link = each(2, 4)
  drawing = [town.link(link), town.link(link + 1)]
  route = Route.from_home([town.link(0)], drawing, [town.link(1)]) else panic("the links join")
  expect [282, 283, 290].map(meters => Budget { meters, transit: 10 }.allows(route))
    == [false, link == 4, true]
}
