// What each key means.
import shading { Vec2, vec2 }
import widgets/shortcuts { Command }
import ./deed_queue { begin_gesture, send }
import ./flow { Side }
import ./framing { scene_size }
import ./gesture { Gesture }
import ./hand
import ./leak_controls
import ./time_controls
import ./tools { Tool }
import ./viewpoint
import ./world { Speed }

const cells_per_key_press: F32 = 6

pub type Key =
  | carry(right: Int, down: Int)
  | zoom(scale: F64)
  | use_tool
  | pick_up(Tool)
  | step_pace(i8)
  | nudge_leak(Side)
  | plug
  | toggle(Speed)
  | undo
  | redo
  | step_back
  | step_forward

pub const commands: List<Command<Key>> = [
  Command { id: :carry(-1, 0), label: "Carry the lamp left", keys: "left" },
  Command { id: :carry(1, 0), label: "Carry the lamp right", keys: "right" },
  Command { id: :carry(0, -1), label: "Raise the lamp", keys: "up" },
  Command { id: :carry(0, 1), label: "Lower the lamp", keys: "down" },
  Command { id: :zoom(2), label: "Zoom in on the lamp", keys: "i" },
  Command { id: :zoom(0.5), label: "Zoom out", keys: "o" },
  Command { id: :use_tool, label: "Use the tool at the lamp", keys: "u" },
  Command { id: :pick_up(:leak), label: "Open leaks", keys: "1" },
  Command { id: :pick_up(:ceiling), label: "Draw the ceiling", keys: "2" },
  Command { id: :pick_up(:rock), label: "Build with rock", keys: "3" },
  Command { id: :pick_up(:chisel), label: "Chisel stone away", keys: "4" },
  Command { id: :step_pace(-1), label: "Drip slower", keys: "s" },
  Command { id: :step_pace(1), label: "Drip faster", keys: "f" },
  Command { id: :nudge_leak(:left), label: "Move the leak left", keys: "a" },
  Command { id: :nudge_leak(:right), label: "Move the leak right", keys: "d" },
  Command { id: :plug, label: "Plug the leak", keys: "x" },
  Command { id: :toggle(:hurry), label: "Hurry, or stop hurrying", keys: "h" },
  Command { id: :toggle(:pause), label: "Pause, or go on", keys: "p" },
  Command { id: :undo, label: "Undo a change", keys: "z" },
  Command { id: :redo, label: "Redo it", keys: "y" },
  Command { id: :step_back, label: "Go back 1,000 years", keys: "b" },
  Command { id: :step_forward, label: "Go forward 1,000 years", keys: "n" },
]

var listener = shortcuts.Listener()

// The gesture of each key that's down.
var held_keys = Map<Text, Gesture>()

pub fn press(event: KeyEvent) {
  gesture = gesture_of(event)
  key = @listener.press(event, commands) else return
  match key {
    :carry(right, down) => carry_lamp(right, down)
    :zoom(scale) => zoom_at_lamp(scale)
    :use_tool => use_tool_at_lamp(gesture)
    :pick_up(tool) => hand.pick_up(tool)
    :step_pace(steps) => leak_controls.step_pace(steps, gesture)
    :nudge_leak(side) => send(:nudge_leak(side), gesture)
    :plug => leak_controls.plug_leak(gesture)
    :toggle(speed) =>
      time_controls.set_speed(if time_controls.speed == speed { :watch } else { speed })
    :undo => time_controls.undo()
    :redo => time_controls.redo()
    :step_back => time_controls.step_back()
    :step_forward => time_controls.step_forward()
  }
}

pub fn lift(event: KeyEvent) { _ = @held_keys.swap_remove(event.key.lower_ascii()) }

// Returns the gesture that the key begins or repeats. Shift may change its case meanwhile.
fn gesture_of(event: KeyEvent) -> Gesture {
  name = event.key.lower_ascii()
  if event.repeat and @held_keys.get(name) is some(held) { return held }
  gesture = begin_gesture()
  @held_keys[name] = gesture
  gesture
}

// ## The lamp

fn carry_lamp(right: Int, down: Int) {
  moved = hand.lamp_place() + vec2(F32(right), F32(down)) * key_step()
  hold_lamp(moved.max(Vec2.zero()).min(scene_size))
}

fn zoom_at_lamp(scale: F64) {
  viewpoint.zoom_about(hand.lamp_place(), scale)
  hold_lamp(hand.lamp_place())
}

// A stroke is as long as a key moves the lamp, so that one joins up with the next.
fn use_tool_at_lamp(gesture: Gesture) {
  (at, half) = (hand.lamp_place(), vec2(key_step() / 2, 0))
  hold_lamp(at)
  send(
    if hand.tool == :leak { :tap_roof(at) } else { :stroke(hand.tool, at - half, at + half) },
    gesture,
  )
}

fn hold_lamp(at: Vec2) {
  hand.aim_at(at)
  viewpoint.bring_into_view(at)
}

// Steps are finer in a closer view, down to a single cell.
fn key_step() -> F32 { cells_per_key_press / F32(viewpoint.framing.magnification()) }

// ## The rate slider

table steps_on_slider(key: Str) -> i8? {
  "ArrowLeft" or "ArrowDown" or "PageDown" => -1
  "ArrowRight" or "ArrowUp" or "PageUp"    => 1
  "Home"                                   => -8
  "End"                                    => 8
  else                                     => none
}

// The browser would move the rate slider itself, but wouldn't say which press had done that.
pub fn press_on_rate_slider(event: KeyEvent) {
  steps = steps_on_slider(event.key) else return
  event.prevent_default()
  event.stop_propagation()
  leak_controls.step_pace(steps, gesture_of(event))
}
