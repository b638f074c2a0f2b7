// The lamp, which follows the pointer, or strolls round the chamber until someone takes it.
import shading { Vec2, vec2 }

// `seconds` is how long it has been lit. That goes on while the cave is paused.
pub type Lamp { pub readonly place: Vec2 = stroll(0), pub readonly seconds: F64 = 0 }

pub fn Lamp.new() -> Lamp { Lamp {} }

// It goes a fixed share of the way at each step, so the steps have to be the same length.
pub fn Lamp.step(edit self, step_seconds: F64, pointer: Vec2?) {
  @seconds += step_seconds
  @place = if pointer is some(at) {
    @place.mix(at, 0.4)
  } else {
    @place.mix(stroll(@seconds), 0.02)
  }
}

fn stroll(seconds: F64) -> Vec2 {
  vec2(F32(256 + (seconds * 0.07 - 0.5).sin() * 190), F32(130 - (seconds * 0.17).cos() * 38))
}
