// Keyboard shortcuts.
import widgets/shortcuts { Command }
import ./flow { Side }
import ./tools { Tool }
import ./visit
import ./world { Speed }

pub type Key =
  | carry(right: Int, down: Int)
  | zoom(scale: F64)
  | use_tool
  | pick_up(Tool)
  | change_pace(i8)
  | nudge_leak(Side)
  | plug
  | toggle(Speed)
  | undo
  | redo
  | step_back
  | step_forward

pub const commands: List<Command<Key>> = [
  Command { id: :carry(-1, 0), label: "Carry the lamp left", keys: "left" },
  Command { id: :carry(1, 0), label: "Carry the lamp right", keys: "right" },
  Command { id: :carry(0, -1), label: "Raise the lamp", keys: "up" },
  Command { id: :carry(0, 1), label: "Lower the lamp", keys: "down" },
  Command { id: :zoom(2), label: "Zoom in on the lamp", keys: "i" },
  Command { id: :zoom(0.5), label: "Zoom out", keys: "o" },
  Command { id: :use_tool, label: "Use the tool at the lamp", keys: "u" },
  Command { id: :pick_up(:leak), label: "Open leaks", keys: "1" },
  Command { id: :pick_up(:ceiling), label: "Draw the ceiling", keys: "2" },
  Command { id: :pick_up(:rock), label: "Build with rock", keys: "3" },
  Command { id: :pick_up(:chisel), label: "Chisel stone away", keys: "4" },
  Command { id: :change_pace(-1), label: "Drip slower", keys: "s" },
  Command { id: :change_pace(1), label: "Drip faster", keys: "f" },
  Command { id: :nudge_leak(:left), label: "Move the leak left", keys: "a" },
  Command { id: :nudge_leak(:right), label: "Move the leak right", keys: "d" },
  Command { id: :plug, label: "Plug the leak", keys: "x" },
  Command { id: :toggle(:hurry), label: "Hurry, or stop hurrying", keys: "h" },
  Command { id: :toggle(:pause), label: "Pause, or go on", keys: "p" },
  Command { id: :undo, label: "Undo a change", keys: "z" },
  Command { id: :redo, label: "Redo it", keys: "y" },
  Command { id: :step_back, label: "Go back 1,000 years", keys: "b" },
  Command { id: :step_forward, label: "Go forward 1,000 years", keys: "n" },
]

var listener = shortcuts.Listener()

pub fn press(event: KeyEvent) {
  gesture = visit.press_key(event)
  key = @listener.press(event, commands) else return
  match key {
    :carry(right, down) => visit.carry_lamp(right, down)
    :zoom(scale) => visit.zoom_at_lamp(scale)
    :use_tool => visit.use_tool_at_lamp(gesture)
    :pick_up(tool) => visit.pick_up(tool)
    :change_pace(by) => visit.nudge_pace(by, gesture)
    :nudge_leak(side) => visit.nudge_leak(side, gesture)
    :plug => visit.plug_leak(gesture)
    :toggle(speed) => visit.set_speed(if visit.speed == speed { :watch } else { speed })
    :undo => visit.undo()
    :redo => visit.redo()
    :step_back => visit.step_back()
    :step_forward => visit.step_forward()
  }
}

table steps_on_slider(key: Str) -> i8? {
  "ArrowLeft" or "ArrowDown" or "PageDown" => -1
  "ArrowRight" or "ArrowUp" or "PageUp"    => 1
  "Home"                                   => -8
  "End"                                    => 8
  else                                     => none
}

// The browser would move the rate slider itself, but wouldn't say which press had done that.
pub fn press_on_rate_slider(event: KeyEvent) {
  steps = steps_on_slider(event.key) else return
  event.prevent_default()
  event.stop_propagation()
  visit.nudge_pace(steps, visit.press_key(event))
}
