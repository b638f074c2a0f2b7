import ./chambers { Chamber }
import ./sculpting
import ./stone { Cell }

test "a column counts from when it closes until it's cut" {
  var cave = Chamber.bare.build(1)
  expect Survey.of(cave) == Survey {}

  for x in [120, 380] { cave.set_leak(x, 7) }
  while cave.year < 50_000 { cave.tick() }
  expect Survey.of(cave).columns == 0
  while cave.year < 160_000 { cave.tick() }
  expect Survey.of(cave).columns == 2

  sculpting.brush(edit cave, Cell { x: 60, y: 150 }, Cell { x: 180, y: 150 }, :air)
  expect Survey.of(cave).columns == 1
}

test "a new drop's mineral is all in the drop" {
  var cave = Chamber.bare.build(1)
  cave.set_leak(100, 1)
  cave.tick()
  expect Survey.of(cave) == Survey { year: 8, in_drops: 2400, seeped: 2400 }
}
