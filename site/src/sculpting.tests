import ./chambers { Chamber }
import ./pace { Pace }

fn roof_at(cave: Cave, x: Int) -> Int? { leak.mouth(cave.stone, x)?.y }

test "the roof follows a stroke both down and up, and stays as it was elsewhere" {
  var cave = Chamber.bare.build(1)
  beside = (roof_at(cave, 99), roof_at(cave, 201))
  draw_ceiling(edit cave, Cell { x: 100, y: 20 }, Cell { x: 200, y: 120 })
  for x in 100..=200 { expect roof_at(cave, x) == x - 80 }
  expect not cave.stone.is_solid(Cell { x: 100, y: 55 })
  expect (roof_at(cave, 99), roof_at(cave, 201)) == beside
}

test "a stroke off the edge of the picture leaves a roof, a floor and both walls" {
  (y, expected) = each((-300, 14), (900, 176))
  var cave = Chamber.bare.build(1)
  draw_ceiling(edit cave, Cell { x: -50, y }, Cell { x: 600, y })
  expect roof_at(cave, 100) == expected and cave.stone.is_solid(Cell { x: 100, y: 245 })
  expect roof_at(cave, 0) is none and roof_at(cave, width - 1) is none
}

test "a ceiling that's drawn along a ledge is level, though it comes a piece at a time" {
  var cave = Chamber.bare.build(1)
  brush(edit cave, Cell { x: 90, y: 120 }, Cell { x: 120, y: 120 }, :bedrock)
  for x in [100, 103] {
    draw_ceiling(edit cave, Cell { x, y: 118 }, Cell { x: x + 3, y: 118 })
  }

  expect List.filled_by(7, k => roof_at(cave, 100 + k)) == List.filled(7, some(118))
}

test "a straw that's cut through loses its end down the drain, and keeps its stump" {
  var cave = Chamber.bare.build(1)
  draw_ceiling(edit cave, Cell { x: 80, y: 60 }, Cell { x: 120, y: 60 })
  cave.set_leak(100, 1)
  for _ in 0..6_000 { cave.tick() }
  expect crumble_loose(edit cave).is_empty()

  brush(edit cave, Cell { x: 90, y: 80 }, Cell { x: 110, y: 80 }, :air)
  drained = cave.drained
  expect crumble_loose(edit cave).has(Cell { x: 100, y: 95 })
  expect cave.stone.is_solid(Cell { x: 100, y: 70 })
  expect not cave.stone.is_solid(Cell { x: 100, y: 95 })
  expect cave.drained > drained + 30 * stone.capacity
}

// Deeds keep to a small patch of the roof, so that they meet each other's water and stone.
type Near = Int where 0 <= it <= 40
type Deed = open(Near, Pace) | ceiling(Near, Near, Near, Near) | paint(Near, Near, Material)

fn near(x: Near, y: Near) -> Cell { Cell { x: 100 + x, y: 55 + y } }

fn carry_out(edit cave: Cave, deed: Deed) {
  match deed {
    :open(x, pace) => cave.set_leak(near(x, 0).x, pace)
    :ceiling(x, y, to_x, to_y) => draw_ceiling(edit cave, near(x, y), near(to_x, to_y))
    :paint(x, y, material) => brush(edit cave, near(x, y), near(x, y), material)
  }

  for _ in 0..60 { cave.tick() }
}

test "whatever was there, the roof ends up on the line, and nothing changes beyond its ends" (
  deeds: [Deed; 6],
  level: Near,
) {
  set_time_limit(120s)
  var cave = Chamber.bare.build(1)
  for deed in deeds { carry_out(edit cave, deed) }

  (before, from, to) = (copy cave.stone, near(5, level), near(35, level))
  draw_ceiling(edit cave, from, to)
  for x in from.x..=to.x { expect roof_at(cave, x) == from.y }
  for k in 0..cell_count {
    if from.x <= k % width <= to.x { continue }
    expect cave.stone.bedrock[k] == before.bedrock[k] and cave.stone.calcite[k] == before.calcite[k]
  }
}

test "whatever a visitor does, every drop is gone some time after the leaks are plugged" (
  deeds: [Deed; 6],
) {
  set_time_limit(120s)
  var cave = Chamber.bare.build(1)
  for deed in deeds { carry_out(edit cave, deed) }

  for x in 0..=40 { cave.plug_leak(near(x, 0).x) }
  for _ in 0..2_000 { cave.tick() }
  expect cave.drops.is_empty()
}

// How many ticks the last drop takes to leave, when a pouring leak under a slope is plugged after
// 250,000 years. By then the floor between its column and the wall has filled level.
fn ticks_to_dry(leak_x: Int, left_roof: Int, right_roof: Int) -> Int {
  var cave = Chamber.bare.build(1), ticks = 0
  draw_ceiling(edit cave, Cell { x: 50, y: left_roof }, Cell { x: 190, y: right_roof })
  cave.set_leak(leak_x, 9)
  while cave.year < 250_000 { cave.tick() }

  cave.plug_leak(leak_x)
  while not cave.drops.is_empty() {
    cave.tick()
    ticks += 1
  }

  ticks
}

test "drops don't slosh to and fro on a floor that's filling level" {
  expect ticks_to_dry(140, 111, 157) < width + height
}

test "an old cave dries in the time that it takes a drop to cross it, under any slope" {
  set_time_limit(5m)
  expect ticks_to_dry(each(80, 120, 160), each(56, 116, 176), each(77, 157)) < width + height
}
