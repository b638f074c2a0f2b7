// The passing of time, which in the past also replays the edits that were made then.
part of world

pub const step_seconds = 1.0 / 60.0

pub table Speed | label: Str | ticks_per_step: Size {
  pause         | "Pause"    | 0
  watch         | "Watch"    | 1
  hurry         | "Hurry"    | 10
}

// A cave that's streaming with water hurries less, so that the page keeps up.
const most_moves_per_step = 4_000

pub fn World.step(edit self, speed: Speed, pointer: Vec2?) {
  claim never panics except [account_is_full]
  claim terminates

  @lamp.step(step_seconds, pointer)
  @spray.fade(F32(step_seconds))
  @crumble()
  for _ in 0..min(speed.ticks_per_step, 1 + most_moves_per_step / (1 + @cave.drops.size)) {
    if @is_busy() { return }
    @cave.tick()
    @spray.notice(@cave.drops)
    @position = @position.after_tick()
    @history.reach(@position, @cave)
    @replay_edits()
  }
}

// Whether there's more to replay before the cave is as it was in that year. Time waits for that.
pub fn World.is_busy(self) -> Bool {
  @is_jumping() or @history.timeline.edit_at(@position) is not none
}

// Does a few milliseconds of that work.
pub fn World.catch_up(edit self) {
  claim never panics except [account_is_full]
  claim terminates
  claim @is_worked == old @is_worked

  var journey = @journey.take() else return @replay_edits()
  if journey.advance(edit @history) { @arrive(journey) } else { @journey = journey }
}

fn World.replay_edits(edit self) {
  var effort = 0
  while effort < effort_per_leg {
    due = @history.timeline.edit_at(@position) else return
    @follow_edit(due, due.make(edit @cave))
    effort += due.effort()
  }
}

fn World.follow_edit(edit self, made: Edit, fallen: [Cell]) {
  @position = @position.after_edit()
  @history.reach(@position, @cave)
  @spray.shatter(fallen)
  if made.is_sculpting() { @upsets.has_drawn = true }

  // The rest of this year's edits may bring a leak back to its place.
  if @is_busy() { return }
  if @gestures.held_leak is some(x) and not @has_leak_at(x) { @gestures.held_leak = none }
  @follow_chosen_leak()
}
