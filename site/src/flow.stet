// Where water on the stone goes next. This depends only on the stone's shape at the moment, which
// is how new stone reroutes later water.
import ./stone { Cell, Stone }

// Water can cling this many cells along an underside to reach a way down. An overhang that cuts
// back any farther without dropping a cell is too steep for it to follow.
pub const reach = 4

pub table Side | sign: Int {
  left         | -1
  right        | 1
}

fn Side.opposite(self) -> Side {
  if self == :left { :right } else { :left }
}

// `pool` is for water in a hollow, which has nowhere to go.
pub type Move = down | along(Side) | let_go | pool

// Whether water can hold on here: the cell is open, and touches stone by a side or a corner.
pub fn can_cling(stone: Stone, cell: Cell) -> Bool {
  proved require cell.is_near_cave()
  claim result
    == (not stone.is_solid(cell) and any right in -1..=1 {
      any down in -1..=1 { stone.is_solid(cell.offset(right, down)) }
    })

  not stone.is_solid(cell)
    and (stone.solid_sides(cell) > 0
      or stone.is_solid(cell.offset(-1, -1))
      or stone.is_solid(cell.offset(1, -1))
      or stone.is_solid(cell.offset(-1, 1))
      or stone.is_solid(cell.offset(1, 1)))
}

// Whether water could go `distance` cells to one side and then one down, clinging all the way.
spec fn leads_down(stone: Stone, from: Cell, side: Side, distance: Int) -> Bool {
  (every step in 1..=distance { can_cling(stone, from.offset(side.sign * step, 0)) })
    and can_cling(stone, from.offset(side.sign * distance, 1))
}

pub spec fn has_way_down(stone: Stone, from: Cell, side: Side) -> Bool {
  any distance in 1..=reach { leads_down(stone, from, side, distance) }
}

// Whether water here has nothing under it, and no way to get any lower along the stone. Either the
// stone ends on both sides, which makes this a low point, or it runs on level beyond reach.
pub spec fn is_drip_point(stone: Stone, cell: Cell) -> Bool {
  not stone.is_solid(cell.below())
    and not can_cling(stone, cell.below())
    and not has_way_down(stone, cell, :left)
    and not has_way_down(stone, cell, :right)
}

// Whether water here has stone under it and beside it, and no way down within reach.
pub spec fn is_hollow(stone: Stone, cell: Cell) -> Bool {
  stone.is_solid(cell.below())
    and (stone.is_solid(cell.offset(-1, 0)) or stone.is_solid(cell.offset(1, 0)))
    and not has_way_down(stone, cell, :left)
    and not has_way_down(stone, cell, :right)
}

// `heading` is the way that the water is already going, which it keeps to when it has a choice.
pub fn next_move(stone: Stone, cell: Cell, heading: Side) -> Move {
  proved require cell.is_in_cave()
  claim if result == :let_go { is_drip_point(stone, cell) }
  claim (result == :down) == can_cling(stone, cell.below())
  claim if result is :along(side) { can_cling(stone, cell.offset(side.sign, 0)) }
  claim if result is :along(side) and not stone.is_solid(cell.below()) {
    has_way_down(stone, cell, side) or is_drip_point(stone, cell)
  }

  claim if result == :pool { is_hollow(stone, cell) }

  if can_cling(stone, cell.below()) { return :down }
  if not stone.is_solid(cell.below()) { return move_overhead(stone, cell, heading) }
  if not stone.is_solid(cell.offset(heading.sign, 0)) { return :along(heading) }

  // If it turned back for a dip that's far off, it would slosh to and fro as the floor fills level.
  back = heading.opposite()
  if look_along(stone, cell, back) is :way_down(_) { :along(back) } else { :pool }
}

// Water on an underside makes for the nearest way down. If there's none, it gathers in the middle.
fn move_overhead(stone: Stone, cell: Cell, heading: Side) -> Move {
  proved require cell.is_in_cave()

  // Of two middle cells it takes the even one. If it took the first that it came to, a pendant
  // would lean toward the side that feeds it.
  slack = if cell.x % 2 == 0 { 1 } else { 0 }
  match (look_along(stone, cell, :left), look_along(stone, cell, :right)) {
    (:way_down(left), :way_down(right)) if left == right => :along(heading)
    (:way_down(left), :way_down(right)) => :along(if left < right { :left } else { :right })
    (:way_down(_), _) => :along(:left)
    (_, :way_down(_)) => :along(:right)
    (:level(left), :level(right)) if left > right + slack => :along(:left)
    (:level(left), :level(right)) if right > left + slack => :along(:right)
    else => :let_go
  }
}

// What lies to one side: a way down this many cells off, or only this many cells of level stone.
type Outlook = way_down(Size) | level(Size)

fn look_along(stone: Stone, from: Cell, side: Side) -> Outlook {
  proved require from.is_in_cave()
  claim (result is :way_down(_)) == has_way_down(stone, from, side)
  claim result == :level(0) or can_cling(stone, from.offset(side.sign, 0))

  for distance in 1..reach + 1 {
    if not can_cling(stone, from.offset(side.sign * distance, 0)) { return :level(distance - 1) }
    if can_cling(stone, from.offset(side.sign * distance, 1)) { return :way_down(distance) }
  }

  :level(reach)
}

// Water that comes down a wall spreads out from its foot.
pub fn away_from_wall(stone: Stone, cell: Cell, heading: Side) -> Side {
  proved require cell.is_in_cave()

  if stone.is_solid(cell.offset(heading.sign, 0)) { heading.opposite() } else { heading }
}
