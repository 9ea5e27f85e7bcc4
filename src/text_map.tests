import ./town as towns

test "the map shows the route over the streets around it" {
  town =
    towns.parse("town 99 99 10\nOak: 10,10 10,20 30,20 90,20\nElm: 20,0 20,20\nFar: 80,80 90,90")
  route = Route.of(town, [0, 2]) else panic("these links join")
  expect draw(town, route, 15).lines() == [
    " S     ·",
    " █     ·",
    " █     ·",
    " █▄▄▄▄▄▄▄▄▄▄▄F·",
    "",
    "S start, F finish, █ route, · streets. North is up. 232 m across.",
  ]
}
