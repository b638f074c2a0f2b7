// Everything that changes as a visitor watches, and the one way in for what they do to it.
import shading { Vec2 }
import ./cave { Cave, account_is_full, years_per_tick }
import ./chambers { Chamber }
import ./deeds { Deed }
import ./edits { Edit, Reach, StrokeEnd, cell_at }
import ./gesture { Gesture, Gestures }
import ./history { Bookmark, History, Limits }
import ./journey { Journey, effort_per_leg }
import ./lamp { Lamp }
import ./leak { Leak }
import ./pace { Pace, stepped }
import ./spray { Spray }
import ./stone { Cell, GridX }
import ./timeline { Checkpoint, Position, step_at_or_after, step_at_or_before, years_per_step }
import ./tools { Tool }

part world/changes, world/leaks, world/time, world/travel

pub const first_pace: Pace = 3

pub type World {
  // The cave that's shown, its past, and its place on the timeline.
  pub readonly cave: Cave,
  pub readonly history: History,
  position: Position,

  // A jump that's under way. The old cave is shown until it arrives.
  journey: Journey? = none,

  // The x of the leak that the controls apply to.
  pub readonly chosen: GridX? = none,

  // The chosen leak's pace, or else the one for new leaks.
  pub readonly pace: Pace = first_pace,

  gestures: Gestures = Gestures(),

  // A stroke has been made since the last search for loose stone.
  must_seek_loose_stone: Bool = false,

  // The visitor has changed this cave, and so has something to lose.
  pub readonly is_worked: Bool = false,

  // These have happened since the page last took them.
  pub readonly upsets: Upsets = Upsets {},

  // These are only for the picture.
  pub readonly spray: Spray = Spray(),
  pub readonly lamp: Lamp = Lamp(),
}
  claim @is_worked or not @must_seek_loose_stone

// What has happened to the cave that's shown, besides the work of water and time.
pub data Upsets { has_drawn: Bool = false, has_jumped: Bool = false }

pub fn World.new(chamber: Chamber, limits: Limits = Limits {}) -> World {
  claim never panics except [account_is_full]
  claim terminates

  var cave = chamber.build(1), position = Position {}
  var history = History(cave, limits)
  for _ in 0..chamber.head_start / years_per_tick {
    cave.tick()
    position = position.after_tick()
    history.reach(position, cave)
  }

  World { cave, history, position }
}

pub fn World.take_upsets(edit self) -> Upsets { replace(edit @upsets, Upsets {}) }

// A deed that's aimed at the cave has to wait until that's there.
pub fn World.is_ready_for(self, deed: Deed) -> Bool {
  deed is :enter(_) or deed.is_jump() or not @is_busy()
}

// A gesture's deeds are one change until another change splits them, and a jump ends every gesture
// that began before its own. A deed that has no gesture is a change by itself.
pub fn World.apply(edit self, deed: Deed, gesture: Gesture? = none) {
  proved require @is_ready_for(deed)
  claim never panics except [account_is_full]
  claim terminates
  claim deed is :enter(_) or @is_worked or (identical(@cave, old @cave) and not old @is_worked)

  // Setting out for another year isn't a change, and loses nothing.
  claim if deed is :travel(_) | :step_back | :step_forward {
    @is_worked == old @is_worked
      and (old @must_seek_loose_stone or identical(@history, old @history))
  }

  // Until a gesture alters the stone or the leaks, it costs no years, Undo or Redo.
  claim if deed is not :enter(_) and not deed.is_jump() and not old @must_seek_loose_stone {
    if (gesture is none or gesture != old @gestures.maker)
        and @cave.stone == old @cave.stone
        and @cave.leaks == old @cave.leaks {
      identical(@history, old @history)
        and (@is_worked, @gestures.maker) == (old @is_worked, old @gestures.maker)
    }
  }

  // A gesture goes on with the change that it began, until another one or a jump comes between.
  claim if gesture is not none and gesture == old @gestures.maker {
    History.begin_change never called
  }

  claim if deed is not :enter(_) and not deed.is_jump() {
    if History.begin_change never called {
      @gestures.maker == old @gestures.maker
    } else {
      @gestures.maker == gesture
    }
  }

  // After a jump, the rest of any gesture that was under way does nothing at all.
  claim deed is :enter(_) or @gestures.first_live >= old @gestures.first_live
  claim if gesture is some(own) {
    (not deed.is_jump() or @gestures.first_live >= own)
      and (own >= old @gestures.first_live or identical(self, old self))
  }

  // A step goes from the chosen leak's own pace, and leaves every other leak alone.
  claim if deed is :step_pace(steps)
      and (gesture else old @gestures.first_live) >= old @gestures.first_live
      and not old @must_seek_loose_stone {
    @cave.leaks.size == old @cave.leaks.size
      and (every k, leak in old @cave.leaks { leak.x == old @chosen or @cave.leaks[k] == leak })
      and if old @chosen_leak() is some(leak) {
        @chosen_leak()?.pace == (leak.pace + steps).clamp(1, 9)
      }
  }

  // These move the leak that they're aimed at or do nothing, and never crowd two leaks together.
  // The exception is for stone that a stroke has just cut loose, which falls first.
  claim if deed is :hold_leak(_) | :choose_held_leak | :slide_leak(_) | :nudge_leak(_)
      and not old @must_seek_loose_stone {
    aim = if deed is :nudge_leak(_) { old @chosen } else { old @gestures.held_leak }
    is_moved = aim is some(from)
      and @chosen is some(to)
      and may_move(old @cave, from, to)
      and @cave.has_moved_leak(old @cave, from, to)
    (is_moved or (identical(@cave, old @cave) and identical(@history, old @history)))
      and (are_apart(@cave.leaks) or not are_apart(old @cave.leaks))
  }

  if @gestures.has_ended(gesture) { return }
  if deed.is_jump() { @gestures.end_all_before(gesture) }

  match deed {
    :tap_roof(at) => @open_or_choose(cell_at(at).x, gesture)
    :set_pace(pace) => @set_pace(pace, gesture)
    :step_pace(steps) => @set_pace(stepped(@chosen_leak()?.pace else @pace, steps), gesture)
    :plug => if @chosen is some(x) { @change(:plug(x), gesture) }
    :nudge_leak(side) => if @chosen is some(x) { @move_leak(x, x + side.sign, gesture) }
    :hold_leak(x) => @gestures.held_leak = if @has_leak_at(x) { x } else { none }
    :choose_held_leak => if @gestures.held_leak is some(x) { @choose(x) }
    :slide_leak(to) => if @gestures.held_leak is some(x) { @slide_leak(x, cell_at(to).x, gesture) }
    :enter(chamber) => self = World { ..World(chamber), lamp: @lamp }
    :stroke(tool, from, to) => @sculpt(tool, cell_at(from), cell_at(to), gesture)
    :undo => @undo()
    :redo => @redo()
    :travel(year) => @travel(year)
    :step_back => @travel(step_at_or_after(@year()) - years_per_step)
    :step_forward => @travel(step_at_or_before(@year()) + years_per_step)
  }
}
