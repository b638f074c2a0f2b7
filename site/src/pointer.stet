// What a finger or the mouse means on the cave.
import browser
import shading { Vec2 }
import extra/gestures
import ./deed_queue { begin_gesture, send }
import ./gesture { Gesture }
import ./hand
import ./leak { mouth }
import ./leak_marks { leak_marked_near }
import ./plaque
import ./stone { Cell }
import ./viewpoint
import ./world { World }

// What a press on the cave has hold of. `end` is how far a stroke has got.
type Grip = leak_mark(Gesture) | stroke(gesture: Gesture, end: Vec2)

// A drag that has hold of nothing moves the view.
var grip: Grip? = none

var fingers = gestures.Pointers()

// Where the leaks that were last drawn come out of the roof.
var mouths: List<Cell> = []

pub fn copy_leak_mouths(world: World) {
  @mouths = world.cave.leaks.filter_map(leak => mouth(world.cave.stone, leak.x))
}

pub fn press(event: PointerEvent) {
  if event.button != 0 { return }
  @fingers.press(event)
  at = place_of(event)
  hand.aim_at(at)

  // A second finger makes it a pinch.
  @grip = if @fingers.count() == 1 { take_hold(at) } else { none }
}

fn take_hold(at: Vec2) -> Grip? {
  if hand.tool != :leak { return :stroke(begin_gesture(), at) }
  x = try leak_marked_near(at, @mouths, plaque.areas_covered())
  gesture = begin_gesture()
  send(:hold_leak(x), gesture)
  :leak_mark(gesture)
}

pub fn move(event: PointerEvent) {
  if @fingers.move(event) is some(motion) {
    match @grip {
      some(:leak_mark(gesture)) => send(:slide_leak(place_of(event)), gesture)
      some(:stroke(_, _)) => extend_stroke(place_of(event))
      none => viewpoint.follow(motion)
    }
  }

  hand.aim_at(place_of(event))
}

pub fn lift(event: PointerEvent) {
  at = place_of(event)
  if @fingers.lift(event) { send_tap(at) }
  extend_stroke(at)
  @grip = none
}

// A tap on a mark took its leak as it went down, so it keeps that gesture, and a jump since then
// has ended it. Any other is aimed only now, at the cave that's showing, so it needs none.
fn send_tap(at: Vec2) {
  if @grip is some(:leak_mark(gesture)) {
    send(:choose_held_leak, gesture)
  } else if hand.tool == :leak {
    send(:tap_roof(at), none)
  }
}

pub fn cancel(event: PointerEvent) {
  @fingers.cancel(event)
  @grip = none
}

fn extend_stroke(to: Vec2) {
  some(:stroke(gesture, from)) = copy @grip else return
  send(:stroke(hand.tool, from, to), gesture)
  @grip = :stroke(gesture, to)
}

// A jump ends a stroke in the world. This only gives the rest of its drag to the view.
pub fn drop_stroke() {
  if @grip is some(:stroke(_, _)) { @grip = none }
}

pub fn turn_wheel(event: PointerEvent) {
  viewpoint.follow(gestures.wheel(event, always_zooms: true))
  hand.aim_at(place_of(event))
}

fn place_of(event: PointerEvent) -> Vec2 { viewpoint.framing.place_at(event.x, event.y) }
