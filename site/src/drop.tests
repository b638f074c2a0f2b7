import ./sketches { sketch, spot }

const room = """
  ###############
  ...............
  ...............
  ...............
  ...............
  ...............
  ###############
  """

fn drop_at(at: Cell, pace: Pace) -> Drop { Drop { at, start: at, heading: :right, pace } }

test "a drop hangs for its leak's interval, and lands straight below" {
  cave = sketch(room)
  var drop = drop_at(spot(7, 1), 4)
  for _ in 0..30 { drop.move(cave) }
  expect drop.motion == :hanging(30) and drop.at == spot(7, 1)

  drop.move(cave)
  expect drop.is_falling()
  while drop.is_falling() { drop.move(cave) }
  expect drop.at == spot(7, 5) and drop.has_landed
}

test "a hanging drop falls at once if its stone is cut away" {
  var drop = Drop { ..drop_at(spot(7, 1), 1), motion: :hanging(3) }
  drop.move(Stone())
  expect drop.is_falling()
}

test "a drop at top speed doesn't pass through a thin shelf" {
  var drop = Drop { ..drop_at(spot(0, each(-4..0)), 1), motion: :falling(100) }
  drop.move(sketch("#"))
  expect drop.at == spot(0, -1) and drop.motion == :running
}

test "a drop that's walled in is gone" {
  var drop = drop_at(spot(1, 1), 5)
  drop.move(sketch("###\n###\n###"))
  expect drop.motion == :gone
}
