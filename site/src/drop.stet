// One drop of water. At each tick it moves, and then sheds some of its mineral where it is.
import ./flow { Side, can_cling, is_drip_point }
import ./pace { Pace, habits }
import ./stone { Cell, Layer, Stone }

// A falling drop gains a cell a tick in speed for each of these that it has been in the air.
const ticks_to_speed_up = 7
const top_speed = 5

// A drop is `gone` once it has dried up, or been walled in.
pub type Motion = running | hanging(ticks: Size) | falling(ticks: Size) | gone

// `start` is where it came out of the stone.
pub data Drop {
  at: Cell,
  start: Cell,
  heading: Side,
  pace: Pace,
  mineral: Size = pace.load,
  motion: Motion = :running,
  has_landed: Bool = false,
}

pub fn Drop.is_falling(self) -> Bool { @motion is :falling(_) }
pub fn Drop.is_in_lake(self) -> Bool { @at.y >= stone.height }

// ## Moving

pub fn Drop.move(edit self, stone: Stone) {
  spec before = old self
  spec was_clinging = before.motion is :running | :hanging(_) and not stone.is_solid(before.at)
  spec had_a_wall =
    stone.is_solid(before.at.offset(-1, 0)) or stone.is_solid(before.at.offset(1, 0))

  claim @mineral == before.mineral
  claim @motion == :gone or not stone.is_solid(@at)

  // Water lets go only where it can't follow the stone any lower.
  claim if @is_falling() and not before.is_falling() { is_drip_point(stone, before.at) }

  // Water on a wall, such as a column's side, runs down it.
  claim if was_clinging and had_a_wall and not stone.is_solid(before.at.below()) {
    @motion == :running and @at == before.at.below()
  }

  // Water never climbs, unless stone has grown where it was.
  claim @at.y >= before.at.y or stone.is_solid(before.at)

  if @motion == :gone { return }
  if stone.is_solid(@at) {
    @make_way(stone)
  } else if @motion is :falling(ticks) {
    @fall(stone, ticks)
  } else {
    @follow_stone(stone)
  }
}

// The drop's cell has turned to stone, which pushes it into an open neighbor.
fn Drop.make_way(edit self, stone: Stone) {
  ahead = @at.offset(@heading.sign, 0)
  behind = @at.offset(-@heading.sign, 0)
  match [@at.below(), ahead, @at.above(), behind].first_where(cell => not stone.is_solid(cell)) {
    some(open) => @at = open
    none => @motion = :gone
  }
}

fn Drop.fall(edit self, stone: Stone, ticks: Size) {
  @motion = :falling(ticks + 1)
  for _ in 0..min(1 + ticks / ticks_to_speed_up, top_speed) {
    if @is_in_lake() { return }
    if stone.is_solid(@at.below()) {
      (@motion, @has_landed) = (:running, true)
      @heading = flow.away_from_wall(stone, @at, @heading)
      return
    }

    @at = @at.below()
  }
}

fn Drop.follow_stone(edit self, stone: Stone) {
  hung = if @motion is :hanging(ticks) { ticks } else { 0 }
  @motion = :running
  if stone.is_solid(@at.below()) { @has_landed = true }

  match flow.next_move(stone, @at, @heading) {
    :down => {
      @at = @at.below()
      @heading = flow.away_from_wall(stone, @at, @heading)
    }
    :along(side) => (@at, @heading) = (@at.offset(side.sign, 0), side)
    :let_go if hung < habits(@pace).interval and can_cling(stone, @at) =>
      @motion = :hanging(hung + 1)
    :let_go => @motion = :falling(0)
    :pool => if @mineral == 0 { @motion = :gone }
  }
}

// ## Shedding mineral

pub fn Drop.shed(edit self, edit stone: Stone, year: u32) {
  claim @mineral + stone.calcite.sum() == old @mineral + old stone.calcite.sum()
  claim @mineral <= old @mineral and identical(self, Drop { ..old self, mineral: @mineral })

  layer = Layer { year, is_curtain: @is_on_curtain() }
  match @motion {
    :hanging(_) => @lengthen_tip(edit stone, layer)
    :running => @mineral -= stone.deposit(@at, min(@coat(stone), @mineral), layer)
    :falling(_) | :gone => {}
  }
}

// A drop that has run farther across the roof than down it is on a curtain's edge.
fn Drop.is_on_curtain(self) -> Bool {
  not @has_landed and (@at.x - @start.x).abs() > max(@at.y - @start.y, 4)
}

// Mineral settles round the rim of a hanging drop first, which makes a tube.
fn Drop.lengthen_tip(edit self, edit stone: Stone, layer: Layer) {
  share = min(habits(@pace).at_tip / habits(@pace).interval, @mineral)
  on_left = stone.deposit(@at.offset(-1, -1), share / 2, layer)
  on_right = stone.deposit(@at.offset(1, -1), share / 2, layer)
  on_tip = stone.deposit(@at, share - on_left - on_right, layer)
  @mineral -= on_left + on_right + on_tip
}

// How much a running drop leaves in its cell. Water lingers in a nook, and so smooths the stone.
fn Drop.coat(self, stone: Stone) -> Size {
  plain = if @has_landed { 1 + @mineral / habits(@pace).spread } else { habits(@pace).on_roof }
  plain * (3 + 2 * stone.solid_sides(@at)) / 5
}
