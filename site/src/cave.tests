const roof = 60
const floor = 200

// A flat roof over a flat floor, which stops short of both walls.
fn gallery() -> Cave {
  var cave = Cave(1)
  for x in 0..stone.width {
    for y in 0..roof { cave.replace(Cell { x, y }, :bedrock) }
    if 100 <= x < 400 { cave.replace(Cell { x, y: floor }, :bedrock) }
  }

  cave
}

fn wait_years(edit cave: Cave, years: Int) {
  for _ in 0..years / years_per_tick { cave.tick() }
}

test "a leak drips at once, and then at its pace until it's plugged" {
  var cave = gallery()
  cave.set_leak(250, 4)
  for _ in 0..61 { cave.tick() }
  expect cave.seeped == 3 * pace.load

  cave.set_leak(250, 9)
  for _ in 0..60 { cave.tick() }
  expect cave.leaks.size == 1 and cave.seeped == 13 * pace.load

  cave.plug_leak(250)
  wait_years(edit cave, 8_000)
  expect cave.seeped == 13 * pace.load and cave.drops.is_empty()
}

test "a fast leak over the lake sends nearly everything down the drain" {
  var cave = gallery()
  cave.set_leak(50, 9)
  wait_years(edit cave, 20_000)
  expect cave.drained > cave.seeped * 9 / 10
}

test "stone that's cut away goes down the drain" {
  var cave = gallery()
  cave.set_leak(250, 1)
  wait_years(edit cave, 2_000)
  before = cave.drained
  cave.replace(Cell { x: 250, y: roof }, :air)
  expect cave.drained == before + stone.capacity
}
