// A leak is a crack that brings water straight down through the roof.
import random { Rng }
import ./drop { Drop, curtain_slant }
import ./flow { Side, can_cling }
import ./pace { Pace, habits, longest_interval }
import ./stone { Cell, GridX, Stone, height, width }

// How many cells of calcite water seeps through sideways. It would rather sink than go far, but
// it backs up if it finds no easy way out, and then takes any.
table Pressure | farthest_seep: Size {
  low          | 20
  backed_up    | width
}

// `waited` is the ticks since its last drop. It takes a long search to find that the water has no
// way out, so `is_sealed` remembers that.
pub data Leak { x: GridX, pace: Pace, waited: Size = 0, is_sealed: Bool = false }
  where waited <= longest_interval

// The first cell under the roof's bedrock, or none where a wall goes all the way down.
pub fn mouth(stone: Stone, x: Int) -> Cell? {
  claim if result is some(cell) { cell.x == x and is_mouth(stone, cell) }
  claim if result is none {
    every y in 0..height { stone.is_bedrock(Cell { x, y }) }
  }

  for y in 0..height {
    if not stone.is_bedrock(Cell { x, y }) { return Cell { x, y } }
  }

  none
}

spec fn is_mouth(stone: Stone, cell: Cell) -> Bool {
  cell.is_inside()
    and not stone.is_bedrock(cell)
    and every y in 0..cell.y { stone.is_bedrock(Cell { x: cell.x, y }) }
}

// Whether water gets from one cell to the other through solid calcite alone: down, and then across.
spec fn seeps_to(stone: Stone, root: Cell, outlet: Cell) -> Bool {
  root.y <= outlet.y
    and (every y in root.y..outlet.y { stone.is_dripstone(Cell { x: root.x, y }) })
    and (outlet.x == root.x or seeps_across(stone, Cell { x: root.x, y: outlet.y }, outlet))
}

spec fn seeps_across(stone: Stone, inside: Cell, outlet: Cell) -> Bool {
  outlet.y == inside.y
    and stone.is_dripstone(inside)
    and stone.is_dripstone_between(inside, outlet.x)
}

// Whether this is a drop that has just come out of the leak. It's on the stone and isn't falling,
// it faces away from any wall, and it has come from the leak's mouth, by way of nothing but
// calcite.
pub spec fn Leak.is_source_of(self, stone: Stone, drop: Drop) -> Bool {
  drop.mineral == pace.load
    and drop.pace == @pace
    and drop.motion == :running
    and not drop.has_landed
    and (not stone.is_solid(drop.at.offset(drop.heading.sign, 0))
      or stone.is_solid(drop.at.offset(-drop.heading.sign, 0)))
    and can_cling(stone, drop.at)
    and mouth(stone, @x) is some(root)
    and seeps_to(stone, root, drop.at)
}

// Whether there's any air, down from the leak's mouth and then across, with no bedrock in the way.
pub spec fn Leak.has_a_way_out(self, stone: Stone) -> Bool {
  mouth(stone, @x) is some(root) and can_get_out(stone, root)
}

spec fn can_get_out(stone: Stone, root: Cell) -> Bool {
  any row in root.y..=height {
    (every y in root.y..=row { not stone.is_bedrock(Cell { x: root.x, y }) })
      and has_air_in_row(stone, Cell { x: root.x, y: row })
  }
}

spec fn has_air_in_row(stone: Stone, from: Cell) -> Bool {
  has_air_toward(stone, from, :left) or has_air_toward(stone, from, :right)
}

spec fn has_air_toward(stone: Stone, from: Cell, side: Side) -> Bool {
  any distance in 0..=width {
    not stone.is_solid(from.offset(side.sign * distance, 0))
      and every step in 0..distance { not stone.is_bedrock(from.offset(side.sign * step, 0)) }
  }
}

proof fn an_outlet_is_a_way_out(stone: Stone, root: Cell, outlet: Cell) {
  require root.is_inside() and outlet.is_in_cave() and not stone.is_solid(outlet)
  require seeps_to(stone, root, outlet)
  claim can_get_out(stone, root)

  (corner, side) =
    (Cell { x: root.x, y: outlet.y }, if outlet.x < root.x { Side.left } else { Side.right })
  prove not stone.is_solid(corner.offset(side.sign * (outlet.x - root.x).abs(), 0))
}

pub spec fn Leak.is_due(self) -> Bool { @waited + 1 >= habits(@pace).interval }

// Whether this is the same leak, a tick later.
pub spec fn Leak.comes_after(self, earlier: Leak) -> Bool {
  @x == earlier.x
    and @pace == earlier.pace
    and @waited == (if earlier.is_due() { 0 } else { earlier.waited + 1 })
}

// Moves the leak on by a tick, and returns a drop if one is due and can get out.
pub fn Leak.drip(edit self, stone: Stone, edit luck: Rng) -> Drop? {
  spec is_due = old @is_due()

  proved require if @is_sealed { not @has_a_way_out(stone) }
  claim if @is_sealed { not @has_a_way_out(stone) }
  claim if result is some(drop) { is_due and @is_source_of(stone, drop) }
  claim @comes_after(old self)

  // It never misses a drop unless it's sealed in, and an open mouth is where the drop comes out.
  claim (result is not none) == (is_due and @has_a_way_out(stone))
  claim if is_due and mouth(stone, @x) is some(root) and not stone.is_solid(root) {
    result is some(drop) and drop.at == root
  }

  @waited += 1
  if @waited < habits(@pace).interval { return none }
  @waited = 0
  if @is_sealed { return none }

  start = @outlet(stone, edit luck) else {
    @is_sealed = true
    return none
  }

  proof if mouth(stone, @x) is some(root) { an_outlet_is_a_way_out(stone, root, start) }
  heading = flow.away_from_wall(stone, start, if luck.chance(0.5) { :left } else { :right })

  // Water that comes straight down is on an underside from the start.
  slant = if start.x == @x { curtain_slant + 1 } else { 0 }
  Drop { at: start, start, heading, pace: @pace, slant }
}

// Water comes down the inside of a young straw. The longer that gets, the more often it backs up,
// seeps out at the root and runs down the outside, which thickens the straw into a cone.
fn Leak.outlet(self, stone: Stone, edit luck: Rng) -> Cell? {
  claim if result is some(cell) {
    cell.is_in_cave()
      and can_cling(stone, cell)
      and mouth(stone, @x) is some(root)
      and seeps_to(stone, root, cell)
  }

  claim if mouth(stone, @x) is some(root) and not stone.is_solid(root) { result == root }
  claim if result is none { not @has_a_way_out(stone) }

  root = try mouth(stone, @x)
  longest = habits(@pace).straw
  tip = tip_below(stone, root, luck.between(longest / 2, longest))
  if tip is not none { return tip }
  if sink(stone, root, :low, edit luck) is some(near) { return near }
  sink(stone, root, :backed_up, edit luck)
}

// Where neighbors have grown together, the water has to sink some way to find the air.
fn sink(stone: Stone, root: Cell, pressure: Pressure, edit luck: Rng) -> Cell? {
  proved require is_mouth(stone, root)
  claim if result is some(cell) {
    cell.is_in_cave() and can_cling(stone, cell) and seeps_to(stone, root, cell)
  }

  claim if result is none and pressure == :backed_up { not can_get_out(stone, root) }

  for row in root.y..=height {
    inside = Cell { x: root.x, y: row }
    if stone.is_bedrock(inside) { return none }
    if not stone.is_solid(inside) { return inside }
    if seep_out(stone, inside, pressure, edit luck) is some(open) { return open }
  }

  none
}

fn tip_below(stone: Stone, root: Cell, longest: Int) -> Cell? {
  proved require is_mouth(stone, root)
  claim if result is some(cell) {
    cell.is_in_cave() and can_cling(stone, cell) and seeps_to(stone, root, cell)
  }

  claim if longest >= 0 and not stone.is_solid(root) { result == root }

  for length in 0..=longest {
    cell = root.offset(0, length)
    if stone.is_bedrock(cell) { return none }
    if not stone.is_solid(cell) { return cell }
  }

  none
}

// Where water that's inside calcite comes out sideways. The shorter way gets more of it.
fn seep_out(stone: Stone, inside: Cell, pressure: Pressure, edit luck: Rng) -> Cell? {
  proved require inside.is_inside() and stone.is_dripstone(inside)
  claim if result is some(cell) {
    cell.is_in_cave() and can_cling(stone, cell) and seeps_across(stone, inside, cell)
  }

  claim if result is none and pressure == :backed_up { not has_air_in_row(stone, inside) }

  match (air_beside(stone, inside, :left, pressure), air_beside(stone, inside, :right, pressure)) {
    (some(left), some(right)) => {
      if luck.between(left.x + 1, right.x) > inside.x { left } else { right }
    }
    (some(only), none) | (none, some(only)) => {
      if pressure == :backed_up or luck.chance(0.1) { only } else { none }
    }
    (none, none) => none
  }
}

fn air_beside(stone: Stone, inside: Cell, side: Side, pressure: Pressure) -> Cell? {
  proved require inside.is_inside() and stone.is_dripstone(inside)
  claim if result is some(cell) {
    cell.is_in_cave() and can_cling(stone, cell) and seeps_across(stone, inside, cell)
  }

  claim if result is none and pressure == :backed_up { not has_air_toward(stone, inside, side) }

  for distance in 1..=pressure.farthest_seep {
    cell = inside.offset(side.sign * distance, 0)
    if stone.is_bedrock(cell) { return none }
    if not stone.is_solid(cell) { return cell }
  }

  none
}
