// A leak is a crack that brings water straight down through the roof.
import random { Rng }
import ./drop { Drop }
import ./flow { Side }
import ./pace { Pace, habits }
import ./stone { Cell, Stone, height }

// `waited` is the ticks since its last drop.
pub data Leak { x: Int, pace: Pace, waited: Size = 0 }

// The first cell under the roof's bedrock, or none where a wall goes all the way down.
pub fn mouth(stone: Stone, x: Int) -> Cell? {
  for y in 0..height {
    if not stone.is_bedrock(Cell { x, y }) { return Cell { x, y } }
  }

  none
}

// Moves the leak on by a tick, and returns a drop if one is due and can get out.
pub fn Leak.drip(edit self, stone: Stone, edit luck: Rng) -> Drop? {
  claim if result is some(drop) { drop.mineral == pace.load }

  @waited += 1
  if @waited < habits(@pace).interval { return none }
  @waited = 0

  start = try @outlet(stone, edit luck)
  Drop { at: start, start, heading: if luck.chance(0.5) { :left } else { :right }, pace: @pace }
}

// Water comes down the inside of a young straw. The longer that gets, the more often it backs up,
// seeps out at the root and runs down the outside, which thickens the straw into a cone.
fn Leak.outlet(self, stone: Stone, edit luck: Rng) -> Cell? {
  root = try mouth(stone, @x)
  longest = habits(@pace).straw
  tip = tip_below(stone, root, luck.between(longest / 2, longest))
  if tip is not none { return tip }

  match (seep_out(stone, root, :left), seep_out(stone, root, :right)) {
    // The shorter way gets more of the water.
    (some(left), some(right)) => if luck.between(left.x, right.x) > @x { left } else { right }
    (some(only), none) | (none, some(only)) => only
    (none, none) => none
  }
}

fn tip_below(stone: Stone, root: Cell, longest: Int) -> Cell? {
  for length in 0..=longest {
    cell = root.offset(0, length)
    if stone.is_bedrock(cell) { return none }
    if not stone.is_solid(cell) { return cell }
  }

  none
}

// Follows the seam between the roof and the calcite to the open air.
fn seep_out(stone: Stone, root: Cell, side: Side) -> Cell? {
  var cell = root
  while stone.is_solid(cell) {
    if stone.is_bedrock(cell) { return none }
    ahead = cell.offset(side.sign, 0)
    cell = if stone.is_bedrock(ahead) { cell.below() } else { ahead }
  }

  cell
}
