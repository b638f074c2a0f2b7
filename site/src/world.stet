// Everything that changes as a visitor watches, and what they can do to it.
import shading { Vec2, vec2 }
import ./cave { Cave, account_is_full }
import ./chambers { Chamber }
import ./leak { Leak }
import ./pace { Pace }
import ./sculpting
import ./spray { Spray }
import ./stone { Cell, GridX }
import ./tools { Tool }

pub const step_seconds = 1.0 / 60.0

pub table Speed | label: Str | ticks_per_step: Size {
  pause         | "Pause"    | 0
  watch         | "Watch"    | 1
  hurry         | "Hurry"    | 10
}

// A cave that's streaming with water hurries less, so that the page keeps up.
const most_moves_per_step = 4_000

// A tap this many cells from a leak, or closer, chooses it and doesn't open another.
const choosing_distance = 4

// `chosen` is the x of the leak that the controls apply to. `is_worked` says that the visitor has
// changed this cave, and so has something to lose.
pub type World {
  pub readonly cave: Cave,
  pub readonly spray: Spray = Spray(),
  pub readonly chosen: GridX? = none,
  pub readonly lamp: Vec2 = stroll(0),
  pub readonly seconds: F64 = 0,
  pub readonly is_worked: Bool = false,
  was_sculpted: Bool = false,
}

pub type Deed =
  | tap_roof(at: Vec2, pace: Pace)
  | set_pace(Pace)
  | plug
  | enter(Chamber)
  | stroke(tool: Tool, from: Vec2, to: Vec2)

pub fn World.new(chamber: Chamber) -> World {
  claim never panics except [account_is_full]
  claim terminates

  World { cave: chamber.build(1) }
}

pub fn World.step(edit self, speed: Speed, pointer: Vec2?) {
  claim never panics except [account_is_full]
  claim terminates

  @seconds += step_seconds
  @lamp = if pointer is some(at) { @lamp.mix(at, 0.4) } else { @lamp.mix(stroll(@seconds), 0.02) }
  @spray.fade(F32(step_seconds))
  if replace(edit @was_sculpted, false) { @spray.shatter(sculpting.crumble_loose(edit @cave)) }
  for _ in 0..min(speed.ticks_per_step, 1 + most_moves_per_step / (1 + @cave.drops.size)) {
    @cave.tick()
    @spray.notice(@cave.drops)
  }
}

// Until someone takes the lamp, it strolls round the chamber by itself.
fn stroll(seconds: F64) -> Vec2 {
  vec2(F32(256 + (seconds * 0.07 - 0.5).sin() * 190), F32(130 - (seconds * 0.17).cos() * 38))
}

pub fn World.apply(edit self, deed: Deed) {
  claim never panics except [account_is_full]
  claim terminates
  claim deed is :enter(_) or @is_worked or (identical(@cave, old @cave) and not old @is_worked)

  match deed {
    :tap_roof(at, pace) => @open_or_choose(cell_at(at).x, pace)
    :set_pace(pace) => if @chosen is some(x) { @set_leak(x, pace) }
    :plug => if @chosen.take() is some(x) {
      @cave.plug_leak(x)
      @is_worked = true
    }
    :enter(chamber) => self = World { cave: chamber.build(1), lamp: @lamp, seconds: @seconds }
    :stroke(tool, from, to) => @sculpt(tool, cell_at(from), cell_at(to))
  }
}

fn World.sculpt(edit self, tool: Tool, from: Cell, to: Cell) {
  proved require from.is_near_cave() and to.is_near_cave()

  match tool {
    :leak => return
    :ceiling => sculpting.draw_ceiling(edit @cave, from, to)
    :rock => sculpting.brush(edit @cave, from, to, :bedrock)
    :chisel => sculpting.brush(edit @cave, from, to, :air)
  }

  (@was_sculpted, @is_worked) = (true, true)
}

fn World.set_leak(edit self, x: GridX, pace: Pace) {
  @cave.set_leak(x, pace)
  @is_worked = true
}

pub fn World.chosen_leak(self) -> Leak? { @cave.leaks.first_where(leak => leak.x == @chosen) }

fn World.open_or_choose(edit self, x: Int, pace: Pace) {
  proved require -1000 <= x <= 1500

  nearest = @cave.leaks.map(leak => leak.x).min_by(other => (other - x).abs())
  if nearest is some(other) and (other - x).abs() <= choosing_distance {
    @chosen = other
  } else if leak.mouth(@cave.stone, x) is not none {
    @set_leak(x, pace)
    @chosen = x
  }
}

// A drag can go on far outside the window, but needn't be followed far.
fn cell_at(at: Vec2) -> Cell {
  Cell { x: at.x.floor().to_int_clamped(-1000, 1500), y: at.y.floor().to_int_clamped(-1000, 1500) }
}
