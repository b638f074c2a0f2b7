import random
import ./test_helpers/sketches { drop_at, sketch, spot }

const room = """
  ###############
  ...............
  ...............
  ...............
  ...............
  ...............
  ###############
  """

test "a drop hangs for its leak's interval, and lands straight below" {
  cave = sketch(room)
  var drop = drop_at(spot(7, 1), 4)
  for _ in 0..30 { drop.move(cave) }
  expect drop.motion == :hanging(30) and drop.at == spot(7, 1)

  drop.move(cave)
  expect drop.is_falling()
  while drop.is_falling() { drop.move(cave) }
  expect drop.at == spot(7, 5) and drop.has_landed
}

test "a hanging drop falls at once if its stone is cut away" {
  var drop = Drop { ..drop_at(spot(7, 1), 1), motion: :hanging(3) }
  drop.move(Stone())
  expect drop.is_falling()
}

test "a drop at top speed doesn't pass through a thin shelf" {
  var drop = Drop { ..drop_at(spot(0, each(-4..0)), 1), motion: :falling(100) }
  drop.move(sketch("#"))
  expect drop.at == spot(0, -1) and drop.motion == :running
}

test "a drop that's walled in is gone" {
  var drop = drop_at(spot(1, 1), 5)
  drop.move(sketch("###\n###\n###"))
  expect drop.motion == :gone
}

// Rubble is 24 cells square, in a corner of the grid: against a wall, and under the roof or over
// the lake.
const rubble_size = 24

test "water never circles or sticks in rubble" (seed: u32, is_left: Bool, is_high: Bool) {
  var rubble = Stone(), luck = random.new(seed)
  corner = Cell {
    x: if is_left { 0 } else { stone.width - rubble_size },
    y: if is_high { 0 } else { stone.height - rubble_size },
  }

  cells =
    List.filled_by(rubble_size * rubble_size, k => corner.offset(k % rubble_size, k / rubble_size))
  density = luck.float() * 0.6
  for cell in cells {
    if luck.chance(density) { _ = rubble.replace(cell, :bedrock) }
  }

  for cell in cells {
    var drop = Drop { ..drop_at(cell, 9), heading: if luck.chance(0.5) { :left } else { :right } }
    var ticks = 0
    while drop.motion != :gone and not drop.is_in_lake() {
      drop.move(rubble)
      ticks += 1
      expect ticks < 500
    }
  }
}

test "water that comes out on a column's shoulder runs down, whichever way it faces" {
  column = sketch("""
    ###........
    ###........
    #####......
    #####.....#
    ###########
    """)
  var drop = Drop { ..drop_at(spot(3, 1), 9), heading: each(Side.all) }
  while drop.motion != :gone { drop.move(column) }
  expect drop.at == spot(9, 3)
}
