// Everything that changes as a visitor watches, and what they can do to it.
import shading { Vec2, vec2 }
import ./cave { Cave, account_is_full, years_per_tick }
import ./chambers { Chamber }
import ./edits { Edit, Reach, StrokeEnd, cell_at }
import ./flow { Side }
import ./gesture { Gesture, Gestures }
import ./history { Bookmark, History, Limits }
import ./journey { Journey, effort_per_leg }
import ./leak { Leak }
import ./pace { Pace, stepped }
import ./spray { Spray }
import ./stone { Cell, GridX }
import ./timeline { Checkpoint, Position, step_at_or_after, step_at_or_before, years_per_step }
import ./tools { Tool }

pub const step_seconds = 1.0 / 60.0

pub table Speed | label: Str | ticks_per_step: Size {
  pause         | "Pause"    | 0
  watch         | "Watch"    | 1
  hurry         | "Hurry"    | 10
}

// A cave that's streaming with water hurries less, so that the page keeps up.
const most_moves_per_step = 4_000

pub const first_pace: Pace = 3

// A tap this many cells from a leak, or closer, chooses it and doesn't open another.
const choosing_distance = 4

// `cave` is the one that's shown, and `position` is its place on the timeline. `chosen` is the x of
// the leak that the controls apply to, and `pace` is that leak's, or else the one for new leaks.
// `is_worked` says that the visitor has changed this cave, and so has something to lose.
pub type World {
  pub readonly cave: Cave,
  pub readonly history: History,
  position: Position,
  journey: Journey? = none,
  pub readonly spray: Spray = Spray(),
  pub readonly chosen: GridX? = none,
  pub readonly pace: Pace = first_pace,
  pub readonly lamp: Vec2 = stroll(0),
  pub readonly seconds: F64 = 0,
  pub readonly is_worked: Bool = false,
  must_seek_loose_stone: Bool = false,
  gestures: Gestures = Gestures(),
  pub readonly upsets: Upsets = Upsets {},
}
  claim @is_worked or not @must_seek_loose_stone

// What has happened to the cave that's shown, besides the work of water and time.
pub data Upsets { has_drawn: Bool = false, has_jumped: Bool = false }

// A deed may wait for a jump, so it says what was asked for, and nothing that the page has worked
// out from the cave as it was.
pub type Deed =
  | tap_roof(at: Vec2)
  | set_pace(Pace)
  | step_pace(steps: i8)
  | plug
  | nudge_leak(Side)
  | hold_leak(x: Int)
  | choose_held_leak
  | slide_leak(to: Vec2)
  | enter(Chamber)
  | stroke(tool: Tool, from: Vec2, to: Vec2)
  | undo
  | redo
  | travel(year: Int)
  | step_back
  | step_forward

fn Deed.is_jump(self) -> Bool {
  self is :undo | :redo | :travel(_) | :step_back | :step_forward
}

pub fn World.new(chamber: Chamber, limits: Limits = Limits {}) -> World {
  claim never panics except [account_is_full]
  claim terminates

  var cave = chamber.build(1), position = Position {}
  var history = History(cave, limits)
  for _ in 0..chamber.head_start / years_per_tick {
    cave.tick()
    position = position.after_tick()
    history.reach(position, cave)
  }

  World { cave, history, position }
}

// ## Time

pub fn World.step(edit self, speed: Speed, pointer: Vec2?) {
  claim never panics except [account_is_full]
  claim terminates

  @seconds += step_seconds
  @lamp = if pointer is some(at) { @lamp.mix(at, 0.4) } else { @lamp.mix(stroll(@seconds), 0.02) }
  @spray.fade(F32(step_seconds))
  @crumble()
  for _ in 0..min(speed.ticks_per_step, 1 + most_moves_per_step / (1 + @cave.drops.size)) {
    if @is_busy() { return }
    @cave.tick()
    @spray.notice(@cave.drops)
    @position = @position.after_tick()
    @history.reach(@position, @cave)
    @replay_edits()
  }
}

// Until someone takes the lamp, it strolls round the chamber by itself.
fn stroll(seconds: F64) -> Vec2 {
  vec2(F32(256 + (seconds * 0.07 - 0.5).sin() * 190), F32(130 - (seconds * 0.17).cos() * 38))
}

// The year that's shown, or that soon will be.
pub fn World.year(self) -> Size { @journey?.goal else @position.year }

pub fn World.is_jumping(self) -> Bool { @journey is not none }

// Whether there's more to replay before the cave is as it was in that year. Time waits for that.
pub fn World.is_busy(self) -> Bool {
  @is_jumping() or @history.timeline.edit_at(@position) is not none
}

// Does a few milliseconds of that work.
pub fn World.catch_up(edit self) {
  claim never panics except [account_is_full]
  claim terminates
  claim @is_worked == old @is_worked

  var journey = @journey.take() else return @replay_edits()
  if journey.advance(edit @history) { @arrive(journey) } else { @journey = journey }
}

fn World.replay_edits(edit self) {
  var effort = 0
  while effort < effort_per_leg {
    due = @history.timeline.edit_at(@position) else return
    @follow_edit(due, due.make(edit @cave))
    effort += due.effort()
  }
}

fn World.follow_edit(edit self, made: Edit, fallen: [Cell]) {
  @position = @position.after_edit()
  @history.reach(@position, @cave)
  @spray.shatter(fallen)
  if made.is_sculpting() { @upsets.has_drawn = true }

  // The rest of this year's edits may bring a leak back to its place.
  if @is_busy() { return }
  if @gestures.held_leak is some(x) and not @has_leak_at(x) { @gestures.held_leak = none }
  @follow_chosen_leak()
}

fn World.travel(edit self, year: Int) {
  @crumble()
  goal = max(min(year, @history.timeline.last_year), @history.timeline.first_year())
  start = @history.timeline.checkpoint_for(goal)

  // The cave in hand may be nearer to the goal than any checkpoint is.
  reached = @journey?.position else @position
  if reached.year > goal or reached.turns() < start.position.turns() {
    @journey = Journey.starting_at(start, goal)
  } else if edit @journey is some(journey) {
    journey.goal = goal
  } else {
    @journey = Journey { goal, cave: @cave, position: @position }
  }
}

fn World.undo(edit self) {
  @crumble()
  if @history.undo(@bookmark()) is some(before) { @go_back_to(before) }
}

fn World.redo(edit self) {
  if @history.redo() is some(after) { @go_back_to(after) }
}

fn World.bookmark(self) -> Bookmark {
  checkpoint = if @is_jumping() {
    none
  } else {
    Checkpoint { position: @position, cave: @cave.snapshot() }
  }

  Bookmark { year: @year(), chosen: @chosen, pace: @pace, checkpoint }
}

// The cave in hand is no use here, since it may belong to another branch.
fn World.go_back_to(edit self, bookmark: Bookmark) {
  start = bookmark.checkpoint else @history.timeline.checkpoint_for(bookmark.year)
  @journey = Journey.starting_at(start, bookmark.year)
  (@chosen, @pace) = (bookmark.chosen, bookmark.pace)
}

fn World.arrive(edit self, take journey: Journey) {
  (@position, @spray) = (journey.position, Spray())
  @cave = take journey.cave
  @upsets.has_jumped = true
  @follow_chosen_leak()
}

pub fn World.take_upsets(edit self) -> Upsets { replace(edit @upsets, Upsets {}) }

// ## Deeds

// A deed that's aimed at the cave has to wait until that's there.
pub fn World.is_ready_for(self, deed: Deed) -> Bool {
  deed is :enter(_) or deed.is_jump() or not @is_busy()
}

// A gesture's deeds are one change until another change splits them, and a jump ends every gesture
// that began before its own. A deed that has no gesture is a change by itself.
pub fn World.apply(edit self, deed: Deed, gesture: Gesture? = none) {
  proved require @is_ready_for(deed)
  claim never panics except [account_is_full]
  claim terminates
  claim deed is :enter(_) or @is_worked or (identical(@cave, old @cave) and not old @is_worked)

  // Setting out for another year isn't a change, and loses nothing.
  claim if deed is :travel(_) | :step_back | :step_forward {
    @is_worked == old @is_worked
      and (old @must_seek_loose_stone or identical(@history, old @history))
  }

  // Until a gesture alters the stone or the leaks, it costs no years, Undo or Redo.
  claim if deed is not :enter(_) and not deed.is_jump() and not old @must_seek_loose_stone {
    if (gesture is none or gesture != old @gestures.maker)
        and @cave.stone == old @cave.stone
        and @cave.leaks == old @cave.leaks {
      identical(@history, old @history)
        and (@is_worked, @gestures.maker) == (old @is_worked, old @gestures.maker)
    }
  }

  // A gesture goes on with the change that it began, until another one or a jump comes between.
  claim if gesture is not none and gesture == old @gestures.maker {
    History.begin_change never called
  }

  claim if deed is not :enter(_) and not deed.is_jump() {
    if History.begin_change never called {
      @gestures.maker == old @gestures.maker
    } else {
      @gestures.maker == gesture
    }
  }

  // After a jump, the rest of any gesture that was under way does nothing at all.
  claim deed is :enter(_) or @gestures.first_live >= old @gestures.first_live
  claim if gesture is some(own) {
    (not deed.is_jump() or @gestures.first_live >= own)
      and (own >= old @gestures.first_live or identical(self, old self))
  }

  // A step goes from the chosen leak's own pace, and leaves every other leak alone.
  claim if deed is :step_pace(steps)
      and (gesture else old @gestures.first_live) >= old @gestures.first_live
      and not old @must_seek_loose_stone {
    @cave.leaks.size == old @cave.leaks.size
      and (every k, leak in old @cave.leaks { leak.x == old @chosen or @cave.leaks[k] == leak })
      and if old @chosen_leak() is some(leak) {
        @chosen_leak()?.pace == (leak.pace + steps).clamp(1, 9)
      }
  }

  // These move the leak that they're aimed at or do nothing, and never crowd two leaks together.
  // The exception is for stone that a stroke has just cut loose, which falls first.
  claim if deed is :hold_leak(_) | :choose_held_leak | :slide_leak(_) | :nudge_leak(_)
      and not old @must_seek_loose_stone {
    aim = if deed is :nudge_leak(_) { old @chosen } else { old @gestures.held_leak }
    is_moved = aim is some(from)
      and @chosen is some(to)
      and may_move(old @cave, from, to)
      and @cave.has_moved_leak(old @cave, from, to)
    (is_moved or (identical(@cave, old @cave) and identical(@history, old @history)))
      and (are_apart(@cave.leaks) or not are_apart(old @cave.leaks))
  }

  if @gestures.has_ended(gesture) { return }
  if deed.is_jump() { @gestures.end_all_before(gesture) }

  match deed {
    :tap_roof(at) => @open_or_choose(cell_at(at).x, gesture)
    :set_pace(pace) => @set_pace(pace, gesture)
    :step_pace(steps) => @set_pace(stepped(@chosen_leak()?.pace else @pace, steps), gesture)
    :plug => if @chosen is some(x) { @change(:plug(x), gesture) }
    :nudge_leak(side) => if @chosen is some(x) { @move_leak(x, x + side.sign, gesture) }
    :hold_leak(x) => @gestures.held_leak = if @has_leak_at(x) { x } else { none }
    :choose_held_leak => if @gestures.held_leak is some(x) { @choose(x) }
    :slide_leak(to) => if @gestures.held_leak is some(x) { @slide_leak(x, cell_at(to).x, gesture) }
    :enter(chamber) => self = World { ..World(chamber), lamp: @lamp, seconds: @seconds }
    :stroke(tool, from, to) => @sculpt(tool, cell_at(from), cell_at(to), gesture)
    :undo => @undo()
    :redo => @redo()
    :travel(year) => @travel(year)
    :step_back => @travel(step_at_or_after(@year()) - years_per_step)
    :step_forward => @travel(step_at_or_before(@year()) + years_per_step)
  }
}

// A change begins with a gesture's first edit that alters the cave.
fn World.change(edit self, made: Edit, gesture: Gesture?) {
  if not @gestures.is_maker(gesture) {
    @crumble()
    if not made.alters(@cave) { return }
    @history.begin_change(@position, @bookmark())
    @gestures.note_new_change(gesture)
  }

  @history.record(@position, made)
  @follow_edit(made, made.make(edit @cave))
  @is_worked = true
  if made.is_sculpting() { @must_seek_loose_stone = true }
}

fn World.sculpt(edit self, tool: Tool, from: StrokeEnd, to: StrokeEnd, gesture: Gesture?) {
  match tool {
    :leak => return
    :ceiling => @change(:ceiling(from, to), gesture)
    :rock => @change(:brush(from, to, :bedrock), gesture)
    :chisel => @change(:brush(from, to, :air), gesture)
  }
}

// What a stroke brings down is part of its change, so this comes before time, a jump or another
// change. The search for loose stone is slow, so it's only kept for a replay if it found some.
fn World.crumble(edit self) {
  if not replace(edit @must_seek_loose_stone, false) { return }
  fallen = Edit.crumble.make(edit @cave)
  if fallen.is_empty() { return }
  @history.record(@position, :crumble)
  @follow_edit(:crumble, fallen)
}

fn World.has_leak_at(self, x: Int) -> Bool { @cave.leaks.any(leak => leak.x == x) }

pub fn World.chosen_leak(self) -> Leak? { @cave.leaks.first_where(leak => leak.x == @chosen) }

fn World.follow_chosen_leak(edit self) {
  match @chosen_leak() {
    some(leak) => @pace = leak.pace
    none => @chosen = none
  }
}

fn World.set_pace(edit self, pace: Pace, gesture: Gesture?) {
  if @chosen_leak() is some(leak) and leak.pace != pace {
    @change(:set_leak(leak.x, pace), gesture)
  }

  @pace = pace
}

fn World.choose(edit self, x: GridX) {
  @chosen = x
  @follow_chosen_leak()
}

fn World.open_or_choose(edit self, x: Reach, gesture: Gesture?) {
  nearest = @cave.leaks.map(leak => leak.x).min_by(other => (other - x).abs())
  if nearest is some(other) and (other - x).abs() <= choosing_distance {
    @chosen = other
  } else if leak.mouth(@cave.stone, x) is not none {
    @change(:set_leak(x, @pace), gesture)
    @chosen = x
  }

  @follow_chosen_leak()
}

fn World.slide_leak(edit self, from: GridX, to: Reach, gesture: Gesture?) {
  @choose(from)
  @move_leak(from, to, gesture)
}

spec fn are_apart(leaks: [Leak]) -> Bool {
  every j, one in leaks {
    every k, other in leaks { j == k or (one.x - other.x).abs() > 4 }
  }
}

// A leak goes only where a tap could open one, if it weren't there itself.
spec fn may_move(cave: Cave, from: Int, to: Int) -> Bool {
  to != from
    and (every other in cave.leaks { other.x == from or (other.x - to).abs() > 4 })
    and 0 <= to < stone.width
    and any y in 0..stone.height { not cave.stone.is_bedrock(Cell { x: to, y }) }
}

fn World.move_leak(edit self, from: GridX, to: Reach, gesture: Gesture?) {
  claim if not may_move(old @cave, from, to) { identical(self, old self) }
  claim if may_move(old @cave, from, to) and not old @must_seek_loose_stone {
    @cave.has_moved_leak(old @cave, from, to) and @chosen == to
  }

  is_crowded =
    @cave.leaks.any(other => other.x != from and (other.x - to).abs() <= choosing_distance)
  if to == from or is_crowded or leak.mouth(@cave.stone, to) is none { return }

  was_held = @gestures.held_leak == from
  @change(:move_leak(from, to), gesture)
  @chosen = to
  if was_held { @gestures.held_leak = to }
}
