import ./test_helpers/likeness { are_alike }

const roof = 60
const floor = 200

// A flat roof over a flat floor, which stops short of both walls.
fn gallery() -> Cave {
  var cave = Cave(1)
  for x in 0..stone.width {
    for y in 0..roof { cave.replace(Cell { x, y }, :bedrock) }
    if 100 <= x < 400 { cave.replace(Cell { x, y: floor }, :bedrock) }
  }

  cave
}

fn wait_years(edit cave: Cave, years: Int) {
  for _ in 0..years / years_per_tick { cave.tick() }
}

test "a leak drips at once, and then at its pace until it's plugged" {
  var cave = gallery()
  cave.set_leak(250, 4)
  for _ in 0..61 { cave.tick() }
  expect cave.seeped == 3 * pace.load

  cave.set_leak(250, 9)
  for _ in 0..60 { cave.tick() }
  expect cave.leaks.size == 1 and cave.seeped == 13 * pace.load

  cave.plug_leak(250)
  wait_years(edit cave, 8_000)
  expect cave.seeped == 13 * pace.load and cave.drops.is_empty()
}

test "a leak that's moved keeps its pace and its beat, and nothing else changes" {
  var cave = gallery()
  for (x, pace) in [(150, 2), (250, 4), (350, 9)] { cave.set_leak(x, pace) }
  for _ in 0..1_000 { cave.tick() }
  before = copy cave

  cave.move_leak(250, 120)
  expect cave.leaks == [before.leaks[0], Leak { x: 120, pace: 4, waited: 9 }, before.leaks[2]]
  expect cave.stone == before.stone and cave.drops == before.drops
  cave.move_leak(120, 250)
  expect are_alike(cave, before)
}

test "a leak that was sealed in drips again once it's moved" {
  var cave = gallery()
  for y in 0..stone.height { cave.replace(Cell { x: 250, y }, :bedrock) }
  cave.set_leak(250, 4)
  for _ in 0..30 { cave.tick() }
  expect cave.leaks[0].is_sealed and cave.seeped == 0

  cave.move_leak(250, 251)
  cave.tick()
  expect cave.seeped == pace.load
}

test "a fast leak over the lake sends nearly everything down the drain" {
  var cave = gallery()
  cave.set_leak(50, 9)
  wait_years(edit cave, 20_000)
  expect cave.drained > cave.seeped * 9 / 10
}

test "stone that's cut away goes down the drain" {
  var cave = gallery()
  cave.set_leak(250, 1)
  wait_years(edit cave, 2_000)
  before = cave.drained
  cave.replace(Cell { x: 250, y: roof }, :air)
  expect cave.drained == before + stone.capacity
}

// ## What grows

fn grown(pace: Pace, years: Int) -> Cave {
  var cave = gallery()
  cave.set_leak(250, pace)
  wait_years(edit cave, years)
  cave
}

// The columns in which a row is solid.
fn solid_in_row(cave: Cave, y: Int) -> List<Int> {
  List.filled_by(stone.width, x => x).filter(x => cave.stone.is_solid(Cell { x, y }))
}

fn mineral_in_rows(cave: Cave, top: Int, bottom: Int) -> Int {
  cave.stone.calcite[top * stone.width..bottom * stone.width].sum()
}

test "the slowest leak grows a straight straw, three cells wide" {
  cave = grown(1, 60_000)
  for length in 0..50 { expect solid_in_row(cave, roof + length) == [249, 250, 251] }
}

test "a middling leak grows a cone over a stalagmite" {
  cave = grown(5, 60_000)
  expect solid_in_row(cave, roof + 5).size >= 2 * solid_in_row(cave, roof + 35).size > 0
  expect 6 <= solid_in_row(cave, floor - 25).size <= 16
}

test "the fastest leak grows a mound that's wider than it's tall" {
  cave = grown(9, 30_000)
  expect solid_in_row(cave, floor - 10).size > 40 and solid_in_row(cave, floor - 40).is_empty()
}

test "the faster a leak is, the more of its stone is on the floor" {
  percents = List.filled_by(9, k => {
    cave = grown(k + 1, 20_000)
    100 * mineral_in_rows(cave, 130, stone.height) / mineral_in_rows(cave, 0, stone.height)
  })

  expect percents == percents.sorted() and percents[0] < 20 and percents[8] > 95
}

test "a leak on a slope grows a curtain downhill of itself" {
  var cave = gallery()
  for x in 200..280 {
    for y in roof..roof + (x - 200) * 2 / 3 { cave.replace(Cell { x, y }, :bedrock) }
  }

  cave.set_leak(215, 6)
  wait_years(edit cave, 50_000)
  downhill = Cell { x: 245, y: roof + 30 + 8 }
  expect cave.stone.is_solid(downhill) and cave.stone.curtains[downhill.index()]
  expect not cave.stone.is_solid(Cell { x: 203, y: roof + 4 })
}

test "once a pair has fused, no drop falls, and water runs down to the floor on both sides" {
  var cave = grown(each(5, 7, 9), 120_000)
  for y in roof..floor { expect not solid_in_row(cave, y).is_empty() }

  var wet_sides = Set<Bool>()
  for _ in 0..2_000 {
    cave.tick()
    for drop in cave.drops {
      // Water does fall from the ends of the floor.
      if drop.at.y >= floor { continue }
      expect not drop.is_falling()
      if drop.at.y > floor - 20 { _ = wet_sides.add(drop.at.x < 250) }
    }
  }

  expect wet_sides.size == 2
}

// ## Columns in other places

fn lay_rock(edit cave: Cave, x: Int, top: Int, bottom: Int) {
  for y in top..bottom { cave.replace(Cell { x, y }, :bedrock) }
}

// Every place above the floor where water let go, and where it ran without ever having fallen.
data Trails { let_go: List<Cell>, ran: List<Cell> }

fn watch_water(edit cave: Cave) -> Trails {
  var trails = Trails { let_go: [], ran: [] }
  for _ in 0..1_000 {
    cave.tick()
    for drop in cave.drops {
      if drop.at.y >= floor { continue }
      if drop.motion == :falling(0) { trails.let_go.push(drop.at) }
      if drop.motion == :running and not drop.has_landed { trails.ran.push(drop.at) }
    }
  }

  trails
}

// Whether water ran from the roof to this row, somewhere between two values of x.
fn Trails.reaches(self, row: Int, from_x: Int, to_x: Int) -> Bool {
  @ran.any(cell => cell.y == row and from_x < cell.x < to_x)
}

test "under a slope, water drips until its column closes, and then runs all the way down" {
  set_time_limit(120s)
  (twelfths, pace) = each((1, 5), (2, 5), (2, 9), (8, 7), (8, 9))
  var cave = gallery()
  downhill = each(-1, 1)
  for run in 0..100 {
    lay_rock(edit cave, 250 + downhill * (run - 50), roof, roof + run * twelfths / 12)
  }

  cave.set_leak(250, pace)
  wait_years(edit cave, 20_000)
  early = watch_water(edit cave)
  expect not early.let_go.is_empty() and not early.reaches(floor - 20, 100, 400)

  wait_years(edit cave, 140_000)
  late = watch_water(edit cave)
  expect late.let_go == [] and late.reaches(floor - 20, 100, 400)
}

test "water runs down both sides of a column on a ledge, and drips only from under the ledge" {
  (ledge_top, ledge_bottom) = (130, 138)
  var cave = gallery()

  // The shorter ledge ends under the column, which spills over its edge.
  for x in 200..each(256, 300) { lay_rock(edit cave, x, ledge_top, ledge_bottom) }
  cave.set_leak(250, each(5, 7, 9))
  expect watch_water(edit cave).let_go.any(cell => cell.y < ledge_top)

  wait_years(edit cave, 72_000)
  late = watch_water(edit cave)
  expect not late.let_go.is_empty() and late.let_go.all(cell => cell.y >= ledge_bottom)
  expect late.reaches(ledge_top, 100, 250) and late.reaches(ledge_top, 250, 400)
}

test "water runs down neighboring columns, whether they've grown together or stand apart" {
  set_time_limit(120s)
  (pace, neighbor) = (each(5, 7, 9), each(262, 290))
  var cave = gallery()
  for x in [250, neighbor] { cave.set_leak(x, pace) }
  wait_years(edit cave, 120_000)

  late = watch_water(edit cave)
  expect late.let_go == []
  expect late.reaches(floor - 20, 100, 250) and late.reaches(floor - 20, neighbor, 400)
  expect late.reaches(roof + 30, 250, neighbor) == (neighbor == 290)
}

test "a straw goes on dripping beside a column that has closed" {
  var cave = gallery()
  cave.set_leak(250, 5)
  cave.set_leak(264, 1)
  wait_years(edit cave, 120_000)

  late = watch_water(edit cave)
  expect not late.let_go.is_empty() and late.let_go.all(cell => cell.x == 264)
  expect late.reaches(floor - 10, 100, 250) and late.reaches(floor - 10, 250, 264)
}

test "leaks keep to their pace after their columns have grown into one thick one" {
  set_time_limit(120s)
  var cave = gallery()
  for x in 100..400 { lay_rock(edit cave, x, roof, floor - 60) }
  for x in 230..=270 by 10 { cave.set_leak(x, 9) }
  for _ in 0..9_000 { cave.tick() }
  expect cave.seeped / pace.load == 5 * 9_000 / 6
}

test "water that passes a long crack leaves nothing at its far end" {
  var cave = gallery()
  for x in 100..400 { lay_rock(edit cave, x, roof + 2, roof + 12) }
  cave.set_leak(99, 5)
  wait_years(edit cave, 2_000)
  for x in 200..400 { expect cave.stone.calcite_at(Cell { x, y: roof }) == 0 }
}

test "a cave that's restored from a snapshot is the same, and grows the same" {
  var cave = gallery()
  for (x, pace) in [(150, 1), (250, 9)] { cave.set_leak(x, pace) }
  wait_years(edit cave, 10_000)
  var restored = cave.snapshot().restore()
  expect are_alike(restored, cave) and cave.stone.curtains.has(true) and not cave.drops.is_empty()

  wait_years(edit cave, 2_000)
  wait_years(edit restored, 2_000)
  expect are_alike(restored, cave)
}
