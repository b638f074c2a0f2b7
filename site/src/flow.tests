import ./stone { Layer, capacity }
import ./test_helpers/sketches { sketch, spot }

// Follows water from a cell until it lets go or pools, and returns which it did, and where.
fn follow(stone: Stone, start: Cell, first_heading: Side) -> (Move, Cell) {
  var cell = start, heading = first_heading
  loop {
    move = next_move(stone, cell, heading)
    match move {
      :down => {
        cell = cell.below()
        heading = away_from_wall(stone, cell, heading)
      }
      :along(side) => (cell, heading) = (cell.offset(side.sign, 0), side)
      else => return (move, cell)
    }
  }
}

test "water on a flat ceiling lets go where it is" {
  flat = sketch("###############")
  expect follow(flat, spot(7, 1), each(Side.all)) == (:let_go, spot(7, 1))
}

test "water clings down a slope, and lets go under its lowest point" {
  slope = sketch("""
    ##########
    ...#######
    ......####
    .........#
    """)
  expect follow(slope, spot(0, 1), each(Side.all)) == (:let_go, spot(9, 4))
}

test "water goes round to the tip of a pendant from either side" {
  pendant = sketch("""
    #######
    ..###..
    ..###..
    ...#...
    """)
  expect follow(pendant, spot(each(1, 5), 1), each(Side.all)) == (:let_go, spot(3, 4))
}

test "a way down is followed from four cells off, but not from five" {
  overhang = sketch("""
    ###############
    ..............#
    """)
  expect follow(overhang, spot(9, 1), :left) == (:let_go, spot(14, 2))
  expect follow(overhang, spot(8, 1), :right) == (:let_go, spot(8, 1))
}

test "of two ways down, water takes the nearer" {
  arch = sketch("""
    ########
    #......#
    """)
  expect follow(arch, spot(3, 1), :right) == (:let_go, spot(0, 2))
  expect follow(arch, spot(4, 1), :left) == (:let_go, spot(7, 2))
}

test "water runs down a column's side, past its waist, and pools against a rim" {
  column = sketch("""
    #########
    .#####...
    ..###....
    ...#.....
    ..###....
    .#####..#
    #########
    """)
  expect follow(column, spot(6, 1), each(Side.all)) == (:pool, spot(7, 5))
}

test "a knob of new calcite catches water that used to run past" {
  var slope = sketch("##########\n...#######\n......####\n.........#")
  for row in 2..5 { _ = slope.deposit(spot(4, row), capacity, Layer { year: 0 }) }
  expect follow(slope, spot(0, 1), each(Side.all)) == (:let_go, spot(4, 5))
}
