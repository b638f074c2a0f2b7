// Where a drop leaves its mineral, and how much. Every formation's shape comes from this.
import ./drop { Drop }
import ./flow { Side }
import ./pace { habits }
import ./stone { Cell, Layer, Stone, capacity, height, width }

// A film of water wraps right round a pendant or a column that's thinner than this.
const widest_wrap = 30

// Water is drawn at most this many cells into a crack.
const deepest_crack = 30

// A drop that lies in a hollow leaves this many units at each tick.
const pool_rate = 12

// ## Where mineral may be left

// Whether a drop wets a cell. A running one wets the cells beside it, any crack that opens there,
// and the same on the far side of the pendant that it's on.
pub spec fn wets(drop: Drop, stone: Stone, cell: Cell) -> Bool {
  match drop.motion {
    :falling(_) | :gone => false
    :pooled(_) => cell == drop.at
    :hanging(_) => cell == drop.at or (cell.y == drop.at.y - 1 and (cell.x - drop.at.x).abs() == 1)
    :running => cell.y == drop.at.y
      and (is_drawn_along(stone, drop.at.x, cell) or any x in 0..width {
        wraps_to(stone, drop.at, x) and is_drawn_along(stone, x, cell)
      })
  }
}

spec fn wraps_to(stone: Stone, from: Cell, x: Int) -> Bool {
  (x - from.x).abs() <= widest_wrap
    and stone.is_dripstone_between(from, x)
    and 0 <= x < width
    and not stone.is_bedrock(Cell { x, y: from.y })
}

// Whether there's nothing but a short crack between `from_x` and a cell, as is true of neighbors.
spec fn is_drawn_along(stone: Stone, from_x: Int, to: Cell) -> Bool {
  (to.x - from_x).abs() <= deepest_crack and 0 <= to.y <= height and every x in 0..width {
    if from_x < x < to.x or to.x < x < from_x { is_seam(stone, Cell { x, y: to.y }) }
  }
}

// Whether this is a crack, or one that calcite has since filled.
spec fn is_seam(stone: Stone, cell: Cell) -> Bool {
  cell.is_in_cave()
    and not stone.is_bedrock(cell)
    and stone.is_solid(cell.above())
    and (stone.is_solid(cell.below()) or stone.is_solid(cell.offset(0, 2)))
}

pub spec fn is_only_where_wet(drop: Drop, before: Stone, after: Stone) -> Bool {
  every cell: Cell {
    after.calcite_at(cell) == before.calcite_at(cell) or wets(drop, after, cell)
  }
}

pub proof fn water_never_crosses_bedrock(drop: Drop, stone: Stone, cell: Cell, wall: Cell) {
  require wall.is_inside() and stone.is_bedrock(wall) and wall.y == drop.at.y
  require drop.at.x < wall.x < cell.x or cell.x < wall.x < drop.at.x
  claim not wets(drop, stone, cell)
}

pub proof fn water_wets_nothing_far_off(drop: Drop, stone: Stone, cell: Cell) {
  claim if wets(drop, stone, cell) {
    (cell.x - drop.at.x).abs() <= 60 and (cell.y - drop.at.y).abs() <= 1
  }
}

// ## Leaving it

pub fn shed(edit drop: Drop, edit stone: Stone, year: u32) {
  claim drop.mineral + stone.calcite.sum() == old drop.mineral + old stone.calcite.sum()
  claim drop.mineral <= old drop.mineral
  claim identical(drop, Drop { ..old drop, mineral: drop.mineral })

  // It only adds calcite, and only where it wets the stone.
  claim stone.has_grown_from(old stone) and is_only_where_wet(old drop, old stone, stone)

  // A drop that hangs from stone always leaves some of what it has.
  claim if old (drop.motion is :hanging(_)
      and drop.mineral > 0
      and drop.at.is_inside()
      and not stone.is_solid(drop.at)
      and stone.is_solid(drop.at.above())) {
    drop.mineral < old drop.mineral
  }

  if drop.mineral == 0 { return }
  layer = Layer { year, is_curtain: drop.is_on_curtain() }
  match drop.motion {
    :hanging(_) => lengthen_tip(edit drop, edit stone, layer)
    :running => coat(edit drop, edit stone, layer)
    :pooled(_) => drop.mineral -= stone.deposit(drop.at, min(pool_rate, drop.mineral), layer)
    :falling(_) | :gone => {}
  }
}

// Mineral settles round the rim of a hanging drop first, which makes a tube.
fn lengthen_tip(edit drop: Drop, edit stone: Stone, layer: Layer) {
  proved require drop.motion is :hanging(_)
  claim stone.has_grown_from(old stone) and is_only_where_wet(old drop, old stone, stone)

  share = min(habits(drop.pace).at_tip / habits(drop.pace).interval, drop.mineral)
  on_left = stone.deposit(drop.at.offset(-1, -1), share / 2, layer)
  on_right = stone.deposit(drop.at.offset(1, -1), share / 2, layer)
  on_tip = stone.deposit(drop.at, share - on_left - on_right, layer)
  drop.mineral -= on_left + on_right + on_tip
}

// The picture is a slice through round formations, so water that's drawn on one side of a pendant
// wets the other too. Without that, a pendant would lean toward the side that feeds it.
fn coat(edit drop: Drop, edit stone: Stone, layer: Layer) {
  proved require drop.motion == :running
  claim stone.has_grown_from(old stone) and is_only_where_wet(old drop, old stone, stone)

  side = if stone.is_solid(drop.at.offset(1, 0)) { Side.right } else { Side.left }
  girth = girth_beside(stone, drop.at, side)
  var film = film_of(drop, girth, layer.year)
  if 0 < girth < widest_wrap {
    opposite = drop.at.offset(side.sign * (girth + 1), 0)

    // A crust on bedrock has no other side.
    if not stone.is_bedrock(opposite) {
      drop.mineral -= settle(edit stone, opposite, film / 2, drop.mineral, layer)
      prove wraps_to(stone, drop.at, opposite.x)
    }

    film -= film / 2
  }

  drop.mineral -= settle(edit stone, drop.at, film, drop.mineral, layer)
}

// How much a running drop leaves on a cell of flat stone.
fn film_of(drop: Drop, girth: Size, year: u32) -> Size {
  claim result <= pace.load + 1

  run = (drop.at.x - drop.start.x).abs() + (drop.at.y - drop.start.y).abs()

  // A curtain starts thin and deepens downhill, so its edge stays steep enough to follow.
  if drop.is_on_curtain() { return 1 + habits(drop.pace).on_roof * min(run, 24) / 15 }

  // The same water is spread thinner round a stout pendant, so an old cave doesn't just fill up.
  if not drop.has_landed {
    slender = habits(drop.pace).on_roof * drop.mineral / pace.load
    return slender * (widest_wrap - girth).clamp(2, 20) / 20
  }

  // Drops leave a landing place in two directions, so twice as many cross it as its neighbors. The
  // last of the mineral is carried a long way, which tapers a stalagmite.
  spread = pace.spread_in(year, drop.pace)
  1 + drop.mineral / (if run == 0 { 2 * spread } else { max(spread - run / 4, run * 2 / 3) })
}

// How many cells thick the calcite is on one side of a cell, counting no farther than a film wraps.
fn girth_beside(stone: Stone, cell: Cell, side: Side) -> Size {
  proved require cell.is_in_cave()
  claim stone.is_dripstone_between(cell, cell.x + side.sign * (result + 1))

  for girth in 0..widest_wrap {
    if stone.calcite_at(cell.offset(side.sign * (girth + 1), 0)) < capacity { return girth }
  }

  widest_wrap
}

// Lays a film of mineral, and returns how much that took. Water is drawn into any nook beside it
// and lingers there, which keeps the stone smooth and seals the last gap in a column.
fn settle(edit stone: Stone, cell: Cell, film: Size, most: Size, layer: Layer) -> Size {
  proved require cell.is_in_cave() and film <= pace.load + 1
  claim stone.has_grown_from(old stone)
  claim every other: Cell {
    stone.calcite_at(other) == (old stone).calcite_at(other)
      or (other.y == cell.y and is_drawn_along(stone, cell.x, other))
  }

  var nook = cell, longest = lingering(stone, cell)
  for side in Side.all {
    invariant nook.y == cell.y and is_drawn_along(stone, cell.x, nook)

    beside = back_of_crack(stone, cell.offset(side.sign, 0), side)
    if lingering(stone, beside) > longest { (nook, longest) = (beside, lingering(stone, beside)) }
  }

  stone.deposit(nook, min(film * longest / 100, most), layer)
}

// How long water stays in a cell, as a percentage of how long it stays on flat stone.
fn lingering(stone: Stone, cell: Cell) -> Size {
  proved require cell.is_near_cave()

  if stone.is_solid(cell) { return 0 }
  sides = stone.solid_sides(cell)
  if sides > 2 or is_crack(stone, cell) { 600 } else if sides == 2 { 140 } else { 100 }
}

// Whether this is the top of a gap that's only one or two cells high.
fn is_crack(stone: Stone, cell: Cell) -> Bool {
  proved require cell.is_near_cave()

  stone.is_solid(cell.above())
    and not stone.is_solid(cell)
    and (stone.is_solid(cell.below()) or stone.is_solid(cell.offset(0, 2)))
}

fn back_of_crack(stone: Stone, opening: Cell, side: Side) -> Cell {
  proved require -1 <= opening.x <= width and 0 <= opening.y <= height
  claim result.y == opening.y and is_drawn_along(stone, opening.x - side.sign, result)

  var cell = opening
  for _ in 1..deepest_crack {
    if not (is_crack(stone, cell) and is_crack(stone, cell.offset(side.sign, 0))) { break }
    cell = cell.offset(side.sign, 0)
  }

  cell
}
