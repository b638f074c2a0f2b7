// All that a visitor can ask of the world.
import shading { Vec2 }
import ./chambers { Chamber }
import ./flow { Side }
import ./pace { Pace }
import ./tools { Tool }

// A deed may wait for a jump, so it says what was asked for, and nothing that the page has worked
// out from the cave as it was.
pub type Deed =
  | tap_roof(at: Vec2)
  | set_pace(Pace)
  | step_pace(steps: i8)
  | plug
  | nudge_leak(Side)
  | hold_leak(x: Int)
  | choose_held_leak
  | slide_leak(to: Vec2)
  | enter(Chamber)
  | stroke(tool: Tool, from: Vec2, to: Vec2)
  | undo
  | redo
  | travel(year: Int)
  | step_back
  | step_forward

pub fn Deed.is_jump(self) -> Bool {
  self is :undo | :redo | :travel(_) | :step_back | :step_forward
}
