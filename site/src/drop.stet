// One drop of water, and how it moves in a tick.
import ./flow { Side, can_cling, has_way_down, is_drip_point, is_hollow }
import ./pace { Pace, habits }
import ./stone { Cell, Stone }

// A falling drop gains a cell a tick in speed for each of these that it has been in the air.
const ticks_to_speed_up = 7
const top_speed = 5
const ticks_to_top_speed = (top_speed - 1) * ticks_to_speed_up

// A drop with this much slant is running along a curtain's edge.
pub const curtain_slant = 6

const ticks_to_soak_away = 6

pub type Mineral = Int where 0 <= it <= pace.load
pub type Slant = Int where 0 <= it <= 2 * curtain_slant

// A drop is `gone` once it has soaked into the floor of a hollow, or been walled in.
pub type Motion = running | hanging(ticks: Size) | falling(ticks: Size) | pooled(ticks: Size) | gone

// `start` is where it came out of the stone, or where it last landed. `slant` builds up while it
// runs across an underside, and fades while it runs any other way.
pub data Drop {
  at: Cell,
  start: Cell,
  heading: Side,
  pace: Pace,
  mineral: Mineral = pace.load,
  motion: Motion = :running,
  has_landed: Bool = false,
  slant: Slant = 0,
} where at.is_in_cave() and start.is_in_cave()

pub fn Drop.is_falling(self) -> Bool { @motion is :falling(_) }
pub fn Drop.is_on_curtain(self) -> Bool { @motion == :running and @slant >= curtain_slant }
pub fn Drop.has_just_landed(self) -> Bool { @has_landed and @motion == :running and @at == @start }
pub fn Drop.is_in_lake(self) -> Bool { @at.y >= stone.height }

// ## The rules of a move

// Whether a drop can get from `before` to `after` in one tick, on this stone.
pub spec fn is_lawful_move(before: Drop, after: Drop, stone: Stone) -> Bool {
  opaque

  lets_go_only_at_drip_points(before, after, stone)
    and keeps_to_stone(before, after, stone)
    and hangs_for_its_interval(before, after, stone)
    and follows_slopes(before, after, stone)
    and runs_down_walls(before, after, stone)
    and falls_straight(before, after, stone)
    and soaks_away_only_in_hollows(before, after, stone)
    and stays_in_the_open(before, after, stone)
}

// Water lets go only where it can't follow the stone any lower.
spec fn lets_go_only_at_drip_points(before: Drop, after: Drop, stone: Stone) -> Bool {
  if after.is_falling() and not before.is_falling() {
    is_drip_point(stone, before.at) and after.at == before.at
  }
}

// Until then it stays on the stone, and goes at most a cell at a time.
spec fn keeps_to_stone(before: Drop, after: Drop, stone: Stone) -> Bool {
  if before.is_clinging(stone) and not after.is_falling() {
    can_cling(stone, after.at) and cells_apart(before.at, after.at) <= 1
  }
}

// It hangs only where it could let go, and for just as long as its leak takes to drip.
spec fn hangs_for_its_interval(before: Drop, after: Drop, stone: Stone) -> Bool {
  hung = if before.motion is :hanging(ticks) { ticks } else { 0 }
  interval = habits(before.pace).interval
  if before.is_clinging(stone) {
    match after.motion {
      :hanging(ticks) =>
        is_drip_point(stone, before.at) and after.at == before.at and hung + 1 == ticks <= interval
      :falling(_) => hung >= interval or not can_cling(stone, before.at)
      else => true
    }
  }
}

// Running water never stands still, and under a slope it heads for a way down.
spec fn follows_slopes(before: Drop, after: Drop, stone: Stone) -> Bool {
  if before.is_clinging(stone) and after.motion == :running and after.at != before.at.below() {
    after.at == before.at.offset(after.heading.sign, 0)
      and (has_way_down(stone, before.at, after.heading)
        or is_drip_point(stone, before.at)
        or stone.is_solid(before.at.below()))
  }
}

// Water on a wall, such as a column's side, runs down it.
spec fn runs_down_walls(before: Drop, after: Drop, stone: Stone) -> Bool {
  if before.is_clinging(stone)
      and before.has_a_wall(stone)
      and not stone.is_solid(before.at.below()) {
    after.motion == :running and after.at == before.at.below()
  }
}

// It falls straight down, never through stone, and goes on falling until there's stone under it.
spec fn falls_straight(before: Drop, after: Drop, stone: Stone) -> Bool {
  if before.is_falling() and not stone.is_solid(before.at) {
    after.at.x == before.at.x
      and (every y in before.at.y..after.at.y { not stone.is_solid(Cell { x: after.at.x, y }) })
      and (if after.is_falling() {
        after.at.y > before.at.y
      } else {
        stone.is_solid(after.at.below())
      })
  }
}

// Unless it's walled in, it lies still or vanishes only where it has run into a rim, with no way
// down close by.
spec fn soaks_away_only_in_hollows(before: Drop, after: Drop, stone: Stone) -> Bool {
  if after.motion is :pooled(_) | :gone
      and before.motion != :gone
      and not stone.is_solid(before.at) {
    is_hollow(stone, before.at)
  }
}

// It never ends up inside stone. It climbs only if stone has filled its cell, which pushes it a
// cell at most.
spec fn stays_in_the_open(before: Drop, after: Drop, stone: Stone) -> Bool {
  (after.motion == :gone or not stone.is_solid(after.at))
    and (if stone.is_solid(before.at) {
      cells_apart(before.at, after.at) <= 1
    } else {
      after.at.y >= before.at.y
    })
}

pub spec fn Drop.is_clinging(self, stone: Stone) -> Bool {
  @motion is :running | :hanging(_) | :pooled(_) and not stone.is_solid(@at)
}

pub spec fn Drop.has_a_wall(self, stone: Stone) -> Bool {
  stone.is_solid(@at.offset(-1, 0)) or stone.is_solid(@at.offset(1, 0))
}

spec fn cells_apart(from: Cell, to: Cell) -> Int { (to.x - from.x).abs() + (to.y - from.y).abs() }

// ## Moving

pub fn Drop.move(edit self, stone: Stone) {
  proved require not @is_in_lake()
  claim @mineral == old @mineral and @pace == old @pace
  claim is_lawful_move(old self, self, stone)

  if @motion == :gone { return }
  if stone.is_solid(@at) {
    @make_way(stone)
  } else if @motion is :falling(ticks) {
    @fall(stone, ticks)
  } else {
    @follow_stone(stone)
  }
}

// The drop's cell has turned to stone, which pushes it into an open neighbor.
fn Drop.make_way(edit self, stone: Stone) {
  proved require not @is_in_lake()

  ahead = @at.offset(@heading.sign, 0)
  behind = @at.offset(-@heading.sign, 0)
  match [@at.below(), ahead, @at.above(), behind].first_where(cell => not stone.is_solid(cell)) {
    some(open) => @at = open
    none => @motion = :gone
  }
}

fn Drop.fall(edit self, stone: Stone, ticks: Size) {
  @motion = :falling(min(ticks + 1, ticks_to_top_speed))
  for _ in 0..min(1 + ticks / ticks_to_speed_up, top_speed) {
    if @is_in_lake() { return }
    if stone.is_solid(@at.below()) {
      (@motion, @start, @has_landed) = (:running, @at, true)
      @heading = flow.away_from_wall(stone, @at, @heading)
      return
    }

    @at = @at.below()
  }
}

fn Drop.follow_stone(edit self, stone: Stone) {
  proved require not @is_in_lake()

  hung = if @motion is :hanging(ticks) { ticks } else { 0 }
  lain = if @motion is :pooled(ticks) { ticks } else { 0 }
  @motion = :running

  match flow.next_move(stone, @at, @heading) {
    :down => {
      (@at, @slant) = (@at.below(), max(@slant - 1, 0))
      @heading = flow.away_from_wall(stone, @at, @heading)
    }
    :along(side) => {
      @slant = if stone.is_solid(@at.below()) { 0 } else { min(@slant + 2, 2 * curtain_slant) }
      (@at, @heading) = (@at.offset(side.sign, 0), side)
    }
    :let_go if hung < habits(@pace).interval and can_cling(stone, @at) =>
      @motion = :hanging(hung + 1)
    :let_go => @motion = :falling(0)
    :pool => @motion = if lain < ticks_to_soak_away { :pooled(lain + 1) } else { :gone }
  }
}
