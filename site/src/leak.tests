import ./stone { Layer, capacity }

// Calcite that hangs from the top of the grid, `half` cells to each side of column 100.
fn pendant(half: Int, length: Int) -> Stone {
  var grown = Stone()
  for y in 0..length {
    for x in 100 - half..=100 + half {
      _ = grown.deposit(Cell { x, y }, capacity, Layer { year: 0 })
    }
  }

  grown
}

fn outlets(grown: Stone, pace: Pace) -> List<(Int, Int)> {
  var leak = Leak { x: 100, pace }, luck = random.new(1), seen = List<(Int, Int)>()
  for _ in 0..3_000 {
    drop = leak.drip(grown, edit luck) else continue
    if not seen.has((drop.at.x, drop.at.y)) { seen.push((drop.at.x, drop.at.y)) }
  }

  seen.sorted()
}

test "a straw carries a slow leak to its tip, but a fast one backs up and seeps out at the root" {
  expect outlets(pendant(1, 40), 1) == [(100, 40)]
  expect outlets(pendant(1, 40), 6) == [(98, 0), (102, 0)]
}

test "water finds both sides of a very thick column" {
  var column = pendant(20, 40)
  _ = column.replace(Cell { x: 100, y: 40 }, :bedrock)
  expect outlets(column, 6) == [(79, 0), (121, 0)]
}

test "a leak whose hollow has filled up stops, until there's a gap in the rock" {
  var filled = pendant(20, 40)
  _ = filled.replace(Cell { x: 100, y: 40 }, :bedrock)
  for y in 0..40 {
    for x in [79, 121] { _ = filled.replace(Cell { x, y }, :bedrock) }
  }

  expect outlets(filled, 6).is_empty()
  _ = filled.replace(Cell { x: 121, y: 39 }, :air)
  expect outlets(filled, 6) == [(121, 39)]
}
