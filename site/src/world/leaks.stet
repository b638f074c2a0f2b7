// Opening, choosing and moving leaks, and setting their pace.
part of world

// A tap this many cells from a leak, or closer, chooses it and doesn't open another.
const choosing_distance = 4

fn World.has_leak_at(self, x: Int) -> Bool { @cave.leaks.any(leak => leak.x == x) }

pub fn World.chosen_leak(self) -> Leak? { @cave.leaks.first_where(leak => leak.x == @chosen) }

fn World.follow_chosen_leak(edit self) {
  match @chosen_leak() {
    some(leak) => @pace = leak.pace
    none => @chosen = none
  }
}

fn World.set_pace(edit self, pace: Pace, gesture: Gesture?) {
  if @chosen_leak() is some(leak) and leak.pace != pace {
    @change(:set_leak(leak.x, pace), gesture)
  }

  @pace = pace
}

fn World.choose(edit self, x: GridX) {
  @chosen = x
  @follow_chosen_leak()
}

fn World.open_or_choose(edit self, x: Reach, gesture: Gesture?) {
  nearest = @cave.leaks.map(leak => leak.x).min_by(other => (other - x).abs())
  if nearest is some(other) and (other - x).abs() <= choosing_distance {
    @chosen = other
  } else if leak.mouth(@cave.stone, x) is not none {
    @change(:set_leak(x, @pace), gesture)
    @chosen = x
  }

  @follow_chosen_leak()
}

fn World.slide_leak(edit self, from: GridX, to: Reach, gesture: Gesture?) {
  @choose(from)
  @move_leak(from, to, gesture)
}

fn World.move_leak(edit self, from: GridX, to: Reach, gesture: Gesture?) {
  claim if not may_move(old @cave, from, to) { identical(self, old self) }
  claim if may_move(old @cave, from, to) and is_settled(old self) {
    @cave.has_moved_leak(old @cave, from, to) and @chosen == to
  }

  is_crowded =
    @cave.leaks.any(other => other.x != from and (other.x - to).abs() <= choosing_distance)
  if to == from or is_crowded or leak.mouth(@cave.stone, to) is none { return }

  was_held = @gestures.held_leak == from
  @change(:move_leak(from, to), gesture)
  @chosen = to
  if was_held { @gestures.held_leak = to }
}
