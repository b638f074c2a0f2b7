// A leak is a crack that brings water straight down through the roof.
import random { Rng }
import ./drop { Drop, curtain_slant }
import ./flow { Side }
import ./pace { Pace, habits, longest_interval }
import ./stone { Cell, GridX, Stone, height }

// Water can seep sideways through this many cells of calcite. A thicker column chokes its leak.
const farthest_seep = 20

// `waited` is the ticks since its last drop.
pub data Leak { x: GridX, pace: Pace, waited: Size = 0 } where waited <= longest_interval

// The first cell under the roof's bedrock, or none where a wall goes all the way down.
pub fn mouth(stone: Stone, x: Int) -> Cell? {
  claim if result is some(cell) { cell.x == x and cell.is_inside() }

  for y in 0..height {
    if not stone.is_bedrock(Cell { x, y }) { return Cell { x, y } }
  }

  none
}

// Moves the leak on by a tick, and returns a drop if one is due and can get out.
pub fn Leak.drip(edit self, stone: Stone, edit luck: Rng) -> Drop? {
  claim if result is some(drop) { drop.mineral == pace.load }

  @waited += 1
  if @waited < habits(@pace).interval { return none }
  @waited = 0

  start = try @outlet(stone, edit luck)
  heading = if luck.chance(0.5) { Side.left } else { Side.right }

  // Water that comes straight down is on an underside from the start.
  slant = if start.x == @x { curtain_slant + 1 } else { 0 }
  Drop { at: start, start, heading, pace: @pace, slant }
}

// Water comes down the inside of a young straw. The longer that gets, the more often it backs up,
// seeps out at the root and runs down the outside, which thickens the straw into a cone.
fn Leak.outlet(self, stone: Stone, edit luck: Rng) -> Cell? {
  claim if result is some(cell) { cell.is_in_cave() }

  root = try mouth(stone, @x)
  longest = habits(@pace).straw
  tip = tip_below(stone, root, luck.between(longest / 2, longest))
  if tip is not none { return tip }

  // Where neighbors have grown together, the water has to sink farther to find the air.
  for depth in 0..height {
    invariant root.y + depth <= height

    inside = root.offset(0, depth)
    if stone.is_bedrock(inside) { return none }
    if not stone.is_solid(inside) { return inside }
    if seep_out(stone, inside, edit luck) is some(open) { return open }
  }

  none
}

fn tip_below(stone: Stone, root: Cell, longest: Int) -> Cell? {
  proved require root.is_inside()

  for length in 0..=longest {
    invariant root.y + length <= height

    cell = root.offset(0, length)
    if stone.is_bedrock(cell) { return none }
    if not stone.is_solid(cell) { return cell }
  }

  none
}

// Where water that's inside calcite comes out sideways. The shorter way gets more of it.
fn seep_out(stone: Stone, inside: Cell, edit luck: Rng) -> Cell? {
  proved require inside.is_inside()
  claim if result is some(cell) { cell.is_in_cave() }

  match (air_beside(stone, inside, :left), air_beside(stone, inside, :right)) {
    (some(left), some(right)) => {
      if luck.between(left.x + 1, right.x) > inside.x { left } else { right }
    }
    (some(only), none) | (none, some(only)) => if luck.chance(0.1) { only } else { none }
    (none, none) => none
  }
}

fn air_beside(stone: Stone, inside: Cell, side: Side) -> Cell? {
  proved require inside.is_inside()

  for distance in 1..=farthest_seep {
    cell = inside.offset(side.sign * distance, 0)
    if stone.is_bedrock(cell) { return none }
    if not stone.is_solid(cell) { return cell }
  }

  none
}
