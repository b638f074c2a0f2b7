import ./pace { Pace }
import ./test_helpers/sketches { drop_at, sketch, spot }

fn tick(edit drop: Drop, edit stone: Stone) {
  shed(edit drop, edit stone, 0)
  drop.move(stone)
}

fn left_overhead(pace: Pace) -> Int {
  var cave = sketch("###############"), drop = drop_at(spot(7, 1), pace)
  while not drop.is_falling() { tick(edit drop, edit cave) }
  cave.calcite.sum()
}

test "a slow drop leaves most of its mineral overhead, and a fast one hardly any" {
  expect left_overhead(1) > pace.load * 3 / 4
  expect 0 < left_overhead(9) < pace.load / 20
}

test "a drop in a hollow leaves a little, and soaks away" {
  var well = sketch("#..#\n#..#\n#..#\n####"), drop = drop_at(spot(2, 2), 5)
  for _ in 0..200 { tick(edit drop, edit well) }

  // That's one coat in a corner, and six ticks of lying there.
  expect drop.motion == :gone and well.calcite.sum() == 29 + 6 * 12
}

test "water on one side of a pendant coats both sides alike" {
  var roof = sketch("#####"), drop = drop_at(spot(1, 4), 2)
  for row in 1..8 {
    _ = roof.deposit(spot(2, row), stone.capacity, Layer { year: 0 })
  }

  shed(edit drop, edit roof, 0)
  expect (roof.calcite_at(spot(1, 4)), roof.calcite_at(spot(3, 4))) == (21, 21)
}

test "water on a crusted wall leaves nothing on the wall's dry side" {
  var wall = sketch("#\n#\n#")
  wet_side = each(-1, 1)
  _ = wall.deposit(spot(wet_side, 1), capacity, Layer { year: 0 })

  var drop = drop_at(spot(2 * wet_side, 1), 2)
  shed(edit drop, edit wall, 0)
  expect wall.calcite_at(drop.at) > 0 and wall.calcite_at(spot(-wet_side, 1)) == 0
}
