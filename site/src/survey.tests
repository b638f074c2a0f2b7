import ./chambers { Chamber }
import ./sculpting
import ./stone { Layer }

test "a column counts from when it closes until it's cut" {
  var cave = Chamber.bare.build(1)
  expect Survey.of(cave) == Survey {}

  for x in [120, 380] { cave.set_leak(x, 7) }
  while cave.year < 50_000 { cave.tick() }
  expect Survey.of(cave).columns == 0
  while cave.year < 160_000 { cave.tick() }
  expect Survey.of(cave).columns == 2

  sculpting.brush(edit cave, Cell { x: 60, y: 150 }, Cell { x: 180, y: 150 }, :air)
  expect Survey.of(cave).columns == 1
}

test "water that runs down the cave's wall makes no column" {
  var cave = Chamber.bare.build(1)
  cave.set_leak(18, 7)
  while cave.year < 30_000 { cave.tick() }
  expect Survey.of(cave).columns == 0
}

test "a new drop's mineral is all in the drop" {
  var cave = Chamber.bare.build(1)
  cave.set_leak(100, 1)
  cave.tick()
  expect Survey.of(cave) == Survey { year: 8, in_drops: 2400, seeped: 2400 }
}

// ## Neighbors

const floor = 100

// Posts of calcite, one cell wide, from the top of the grid to a floor of rock.
fn posts(places: [Int], length: Int = floor) -> Stone {
  var built = Stone()
  for x in 0..width { _ = built.replace(Cell { x, y: length }, :bedrock) }
  for x in places { lay_calcite(edit built, (x, 0), (x + 1, length)) }
  built
}

fn lay_calcite(edit built: Stone, top_left: (Int, Int), bottom_right: (Int, Int)) {
  for y in top_left.1..bottom_right.1 {
    for x in top_left.0..bottom_right.0 {
      _ = built.deposit(Cell { x, y }, capacity, Layer { year: 0 })
    }
  }
}

test "calcite is a column only if it's 24 cells tall, and stands on rock" {
  expect count_columns(posts([100], length: 23)) == 0
  expect count_columns(posts([100], length: 24)) == 1
  expect count_columns(posts([100], length: stone.height)) == 0
}

test "posts are one column if they touch, and two if there's air all the way between them" {
  expect count_columns(posts([100, 101, 102])) == 1
  expect count_columns(posts([100, 102])) == 2
}

test "neighbors are one column once they're joined for over a quarter of their height" {
  (rows, expected) = each((25, 2), (26, 1))
  top = each(0, 40, floor - rows)
  var pair = posts([100, 110])
  lay_calcite(edit pair, (101, top), (110, top + rows))
  expect count_columns(pair) == expected
}

test "neighbors that nearly meet are still two" {
  var pair = posts([100, 110])
  lay_calcite(edit pair, (101, 10), (110, 90))
  gap = each(101, 105, 109)
  for y in 0..floor { _ = pair.replace(Cell { x: gap, y }, :air) }
  expect count_columns(pair) == 2
}

test "a pocket of air doesn't split a column in two" {
  var column = posts([100, 101, 102])
  _ = column.replace(Cell { x: 101, y: 50 }, :air)
  expect count_columns(column) == 1
}

test "the Great Hall's fused neighbors count as one" {
  set_time_limit(120s)
  var cave = Chamber.great_hall.build(1)
  while cave.year < 300_000 { cave.tick() }

  // They stand at 36, 50 to 73, 98 to 109, 190 to 212, 241 to 259, 278, 362, 437 and 466.
  expect Survey.of(cave).columns == 9
}

// ## Walls

type Thickness = Int where 1 <= it <= 40

// A wall is hollowed out by `recess` cells halfway up, and has a crust with a bubble behind it.
data Wall { recess: Thickness, crust: Thickness, bubble_row: Thickness }

fn build_wall(edit built: Stone, wall: Wall, foot: Int, inward: Int) {
  for y in 0..floor {
    face = Cell { x: foot - inward * wall.recess * min(y, floor - y) / (floor / 2), y }
    for depth in 0..50 { _ = built.replace(face.offset(-inward * depth, 0), :bedrock) }
    for depth in 1..=wall.crust {
      _ = built.deposit(face.offset(inward * depth, 0), capacity, Layer { year: 0 })
    }

    if y == 2 * wall.bubble_row { _ = built.replace(face, :air) }
  }
}

test "only what stands clear of the walls is counted, however thickly they're crusted" (
  left: Wall,
  right: Wall,
  has_post: Bool,
) {
  var built = if has_post { posts([250]) } else { posts([]) }
  build_wall(edit built, left, 200, 1)
  build_wall(edit built, right, 300, -1)
  expect count_columns(built) == Int(has_post)
}
