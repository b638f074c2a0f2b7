import ./pace
import ./world { World }

test "every leak that a chamber starts with has dripped without missing a drop" {
  cave = World(each(Chamber.great_hall, Chamber.terraces)).cave
  expect cave.leaks.size > 10
  expect cave.seeped == cave.leaks.sum(leak => {
    ticks = Int(cave.year) / 8
    ticks.ceil_div(pace.habits(leak.pace).interval) * pace.load
  })
}

test "a bare chamber has a roof, a floor and a way to the lake, but no calcite" {
  bare = Chamber.bare.build(1).stone
  expect bare.is_solid(Cell { x: 100, y: 55 }) and bare.is_solid(Cell { x: 100, y: 245 })
  expect not bare.is_solid(Cell { x: 100, y: 70 }) and not bare.is_solid(Cell { x: 256, y: 255 })
  expect bare.calcite.sum() == 0
}

test "after half a million years there's still room and water, and drops haven't piled up" {
  set_time_limit(120s)
  var cave = each(Chamber.great_hall, Chamber.terraces).build(1)
  while cave.year < 500_000 {
    cave.tick()
    expect cave.drops.size < 400
  }

  room = cave.stone.bedrock.count(is_rock => not is_rock) * stone.capacity
  expect cave.stone.calcite.sum() < room * 3 / 4 and cave.drops.size > 20
}
