// Everything that changes as a visitor watches, and the one way in for what they do to it.
import shading { Vec2 }
import ./cave { Cave, account_is_full, years_per_tick }
import ./chambers { Chamber }
import ./deeds { Deed }
import ./edits { Edit, Reach, StrokeEnd, cell_at }
import ./gesture { Gesture, Gestures }
import ./history { Bookmark, History, Limits }
import ./journey { Journey, effort_per_leg }
import ./lamp { Lamp }
import ./leak { Leak }
import ./pace { Pace, stepped }
import ./spray { Spray }
import ./stone { Cell, GridX }
import ./timeline { Checkpoint, Position, step_at_or_after, step_at_or_before, years_per_step }
import ./tools { Tool }

part world/changes, world/leaks, world/promises, world/time, world/travel

pub const first_pace: Pace = 3

pub type World {
  // The cave that's shown, its past, and its place on the timeline.
  pub readonly cave: Cave,
  pub readonly history: History,
  position: Position,

  // A jump that's under way. The old cave is shown until it arrives.
  journey: Journey? = none,

  // The x of the leak that the controls apply to.
  pub readonly chosen: GridX? = none,

  // The chosen leak's pace, or else the one for new leaks.
  pub readonly pace: Pace = first_pace,

  gestures: Gestures = Gestures(),

  // A stroke has been made since the last search for loose stone.
  must_seek_loose_stone: Bool = false,

  // The visitor has changed this cave, and so has something to lose.
  pub readonly is_worked: Bool = false,

  // These have happened since the page last took them.
  pub readonly upsets: Upsets = Upsets {},

  // These are only for the picture.
  pub readonly spray: Spray = Spray(),
  pub readonly lamp: Lamp = Lamp(),
}
  claim @is_worked or not @must_seek_loose_stone

// What has happened to the cave that's shown, besides the work of water and time.
pub data Upsets { has_drawn: Bool = false, has_jumped: Bool = false }

pub fn World.new(chamber: Chamber, limits: Limits = Limits {}) -> World {
  claim never panics except [account_is_full]
  claim terminates

  var cave = chamber.build(1), position = Position {}
  var history = History(cave, limits)
  for _ in 0..chamber.head_start / years_per_tick {
    cave.tick()
    position = position.after_tick()
    history.reach(position, cave)
  }

  World { cave, history, position }
}

pub fn World.take_upsets(edit self) -> Upsets { replace(edit @upsets, Upsets {}) }

// A deed that's aimed at the cave has to wait until that's there.
pub fn World.is_ready_for(self, deed: Deed) -> Bool {
  deed is :enter(_) or deed.is_jump() or not @is_busy()
}

// A gesture's deeds are one change until another change splits them, and a jump ends every gesture
// that began before its own. A deed that has no gesture is a change by itself.
pub fn World.apply(edit self, deed: Deed, gesture: Gesture? = none) {
  proved require @is_ready_for(deed)
  claim never panics except [account_is_full]
  claim terminates
  claim marks_any_work(deed, old self, self)
  claim travel_loses_nothing(deed, old self, self)
  claim idling_costs_nothing(deed, gesture, old self, self)
  claim jumps_end_gestures(deed, gesture, old self, self)
  claim steps_chosen_pace(deed, gesture, old self, self)
  claim moves_only_its_leak(deed, old self, self)

  // A gesture goes on with the change that it began, until another one or a jump comes between.
  claim if made_latest_change(gesture, old self) { History.begin_change never called }
  claim if is_aimed_at_cave(deed) {
    @gestures.maker == if History.begin_change never called { old @gestures.maker } else { gesture }
  }

  if @gestures.has_ended(gesture) { return }
  if deed.is_jump() { @gestures.end_all_before(gesture) }

  match deed {
    :tap_roof(at) => @open_or_choose(cell_at(at).x, gesture)
    :set_pace(pace) => @set_pace(pace, gesture)
    :step_pace(steps) => @set_pace(stepped(@chosen_leak()?.pace else @pace, steps), gesture)
    :plug => if @chosen is some(x) { @change(:plug(x), gesture) }
    :nudge_leak(side) => if @chosen is some(x) { @move_leak(x, x + side.sign, gesture) }
    :hold_leak(x) => @gestures.held_leak = if @has_leak_at(x) { x } else { none }
    :choose_held_leak => if @gestures.held_leak is some(x) { @choose(x) }
    :slide_leak(to) => if @gestures.held_leak is some(x) { @slide_leak(x, cell_at(to).x, gesture) }
    :enter(chamber) => self = World { ..World(chamber), lamp: @lamp }
    :stroke(tool, from, to) => @sculpt(tool, cell_at(from), cell_at(to), gesture)
    :undo => @undo()
    :redo => @redo()
    :travel(year) => @travel(year)
    :step_back => @travel(step_at_or_after(@year()) - years_per_step)
    :step_forward => @travel(step_at_or_before(@year()) + years_per_step)
  }
}
