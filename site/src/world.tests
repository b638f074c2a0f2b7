fn leaks_of(world: World) -> List<(Int, Int)> {
  world.cave.leaks.map(leak => (leak.x, Int(leak.pace)))
}

test "a tap opens a leak, or chooses one that's close by" {
  var world = World(:bare)
  world.apply(:tap_roof(vec2(100.5, 90), 2))
  world.apply(:tap_roof(vec2(105.5, 90), 7))
  world.apply(:tap_roof(vec2(96.5, 20), 9))
  expect leaks_of(world) == [(100, 2), (105, 7)] and world.chosen == 100
}

test "only the chosen leak is changed or plugged" {
  var world = World(:bare)
  world.apply(:tap_roof(vec2(100, 90), 2))
  world.apply(:tap_roof(vec2(200, 90), 2))
  world.apply(:set_pace(8))
  expect leaks_of(world) == [(100, 2), (200, 8)]

  for deed in [Deed.plug, :plug, :set_pace(5)] { world.apply(deed) }
  expect leaks_of(world) == [(100, 2)] and world.chosen is none
}

test "a tap beyond the walls opens nothing" {
  var world = World(:bare)
  world.apply(:tap_roof(vec2(each(-30, 0, 511, 1e9), 90), 2))
  expect world.cave.leaks.is_empty()
}

test "each tool's stroke does its own work" {
  (tool, is_solid_on_line, is_solid_above) =
    each((Tool.ceiling, false, true), (Tool.rock, true, false), (Tool.leak, false, false))
  var world = World(:bare)
  world.apply(:stroke(tool, vec2(90, 150), vec2(110, 150)))
  expect world.cave.stone.is_solid(Cell { x: 100, y: 150 }) == is_solid_on_line
  expect world.cave.stone.is_solid(Cell { x: 100, y: 120 }) == is_solid_above
}

test "a straw whose roof is chiseled away falls in chips" {
  var world = World(:bare)
  world.apply(:tap_roof(vec2(100, 90), 1))
  for _ in 0..4_000 { world.step(:watch, none) }
  world.apply(:stroke(:chisel, vec2(80, 62), vec2(120, 62)))
  world.step(:watch, none)
  expect world.cave.stone.calcite[..150 * stone.width].sum() == 0
  expect not world.spray.chips.is_empty()
}

test "a step is worth no years, eight or eighty" {
  (speed, years) = each((Speed.pause, 0), (Speed.watch, 8), (Speed.hurry, 80))
  var world = World(:bare)
  world.step(speed, none)
  expect world.cave.year == years
}
