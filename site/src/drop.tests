import ./sketches { sketch, spot }

const room = """
  ###############
  ...............
  ...............
  ...............
  ...............
  ...............
  ###############
  """

fn drop_at(at: Cell, pace: Pace) -> Drop { Drop { at, start: at, heading: :right, pace } }

fn tick(edit drop: Drop, edit stone: Stone) {
  drop.move(stone)
  drop.shed(edit stone, 0)
}

fn left_overhead(pace: Pace) -> Int {
  var cave = sketch(room), drop = drop_at(spot(7, 1), pace)
  while not drop.is_falling() { tick(edit drop, edit cave) }
  cave.calcite.sum()
}

test "a slow drop leaves most of its mineral overhead, and a fast one hardly any" {
  expect left_overhead(1) > pace.load * 3 / 4
  expect 0 < left_overhead(9) < pace.load / 20
}

test "a drop hangs for its leak's interval, and lands straight below" {
  cave = sketch(room)
  var drop = drop_at(spot(7, 1), 4)
  for _ in 0..30 { drop.move(cave) }
  expect drop.motion == :hanging(30) and drop.at == spot(7, 1)

  drop.move(cave)
  expect drop.is_falling()
  while drop.is_falling() { drop.move(cave) }
  expect drop.at == spot(7, 5) and drop.has_landed
}

test "a hanging drop falls at once if its stone is cut away" {
  var drop = Drop { ..drop_at(spot(7, 1), 1), motion: :hanging(3) }
  drop.move(Stone())
  expect drop.is_falling()
}

test "a drop at top speed doesn't pass through a thin shelf" {
  var drop = Drop { ..drop_at(spot(0, each(-4..0)), 1), motion: :falling(100) }
  drop.move(sketch("#"))
  expect drop.at == spot(0, -1) and drop.motion == :running
}

test "a drop in a hollow leaves all that it has, and dries up" {
  var well = sketch("#..#\n#..#\n#..#\n####"), drop = drop_at(spot(1, 0), 5)
  for _ in 0..200 { tick(edit drop, edit well) }
  expect drop.motion == :gone and well.calcite.sum() == pace.load
}

test "a drop that's walled in is gone" {
  var drop = drop_at(spot(1, 1), 5)
  drop.move(sketch("###\n###\n###"))
  expect drop.motion == :gone
}
