// What `World.apply` is proved to do. Each rule compares the world before a deed with the world
// after it. They have their own numbers and conditions, so that a slip in the code can't change
// them too.
part of world

// ## When a rule applies

spec fn is_aimed_at_cave(deed: Deed) -> Bool { deed is not :enter(_) and not deed.is_jump() }

// Stone that a stroke has just cut loose falls before anything else is done. A rule that says that
// the cave is left alone has to leave that out.
spec fn is_settled(world: World) -> Bool { not world.must_seek_loose_stone }

spec fn made_latest_change(gesture: Gesture?, world: World) -> Bool {
  gesture is not none and gesture == world.gestures.maker
}

spec fn was_ended_by_jump(gesture: Gesture?, world: World) -> Bool {
  gesture is some(own) and own < world.gestures.first_live
}

// ## The rules

// A cave that's been changed is marked as worked on, and stays so until it's left.
spec fn marks_any_work(deed: Deed, before: World, after: World) -> Bool {
  deed is :enter(_)
    or after.is_worked
    or (identical(after.cave, before.cave) and not before.is_worked)
}

// Setting out for another year isn't a change, and loses nothing.
spec fn travel_loses_nothing(deed: Deed, before: World, after: World) -> Bool {
  if deed is :travel(_) | :step_back | :step_forward {
    after.is_worked == before.is_worked
      and (not is_settled(before) or identical(after.history, before.history))
  }
}

// Until a gesture alters the stone or the leaks, it costs no years, Undo or Redo.
spec fn idling_costs_nothing(deed: Deed, gesture: Gesture?, before: World, after: World) -> Bool {
  if is_aimed_at_cave(deed)
      and is_settled(before)
      and not made_latest_change(gesture, before)
      and after.cave.stone == before.cave.stone
      and after.cave.leaks == before.cave.leaks {
    identical(after.history, before.history)
      and after.is_worked == before.is_worked
      and after.gestures.maker == before.gestures.maker
  }
}

// After a jump, the rest of any gesture that was under way does nothing at all.
spec fn jumps_end_gestures(deed: Deed, gesture: Gesture?, before: World, after: World) -> Bool {
  (deed is :enter(_) or after.gestures.first_live >= before.gestures.first_live)
    and (if deed.is_jump() and gesture is some(own) { after.gestures.first_live >= own })
    and if was_ended_by_jump(gesture, before) { identical(after, before) }
}

// A step goes from the chosen leak's own pace, and leaves every other leak alone.
spec fn steps_chosen_pace(deed: Deed, gesture: Gesture?, before: World, after: World) -> Bool {
  if deed is :step_pace(steps) and is_settled(before) and not was_ended_by_jump(gesture, before) {
    after.cave.leaks.size == before.cave.leaks.size
      and (every k, leak in before.cave.leaks {
        leak.x == before.chosen or after.cave.leaks[k] == leak
      })
      and if before.chosen_leak() is some(leak) {
        after.chosen_leak()?.pace == (leak.pace + steps).clamp(1, 9)
      }
  }
}

// These move the leak that they're aimed at or do nothing, and never crowd two leaks together.
spec fn moves_only_its_leak(deed: Deed, before: World, after: World) -> Bool {
  if deed is :hold_leak(_) | :choose_held_leak | :slide_leak(_) | :nudge_leak(_)
      and is_settled(before) {
    aim = if deed is :nudge_leak(_) { before.chosen } else { before.gestures.held_leak }
    is_moved = aim is some(from)
      and after.chosen is some(to)
      and may_move(before.cave, from, to)
      and after.cave.has_moved_leak(before.cave, from, to)
    is_untouched = identical(after.cave, before.cave) and identical(after.history, before.history)
    (is_moved or is_untouched) and (are_apart(after.cave.leaks) or not are_apart(before.cave.leaks))
  }
}

spec fn are_apart(leaks: [Leak]) -> Bool {
  every j, one in leaks {
    every k, other in leaks { j == k or (one.x - other.x).abs() > 4 }
  }
}

// A leak goes only where a tap could open one, if it weren't there itself.
spec fn may_move(cave: Cave, from: Int, to: Int) -> Bool {
  to != from
    and (every other in cave.leaks { other.x == from or (other.x - to).abs() > 4 })
    and 0 <= to < stone.width
    and any y in 0..stone.height { not cave.stone.is_bedrock(Cell { x: to, y }) }
}
