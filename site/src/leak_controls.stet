// What the Drip rate slider and Plug show, and what they do.
import ./deed_queue { begin_gesture, send }
import ./gesture { Gesture }
import ./pace { Pace, stepped }
import ./world { World, first_pace }

pub var pace: Pace = first_pace
pub var has_chosen_leak = false

// The drag of the slider that's under way.
var drag: Gesture? = none

// The slider stays where it was put until the world has heard of that.
pub fn copy_chosen_leak(world: World) {
  if deed_queue.is_empty() {
    (@has_chosen_leak, @pace) = (world.chosen is not none, world.pace)
  }
}

pub fn slide_pace(wanted: Pace) {
  @pace = wanted
  send(:set_pace(wanted), @drag)
}

// The slider moves at once, but only the world knows which leak will be chosen when it hears this.
pub fn step_pace(steps: i8, gesture: Gesture) {
  @pace = stepped(@pace, steps)
  send(:step_pace(steps), gesture)
}

pub fn grip_slider() { @drag = begin_gesture() }

pub fn let_go_of_slider() { @drag = none }

pub fn plug_leak(gesture: Gesture? = none) { send(:plug, gesture) }
