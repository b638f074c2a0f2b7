// Everything that changes as a visitor watches.
import shading { Camera2d, Vec2, vec2 }
import ./cave { Cave }
import ./chambers { Chamber }
import ./spray { Spray }

pub const step_seconds = 1.0 / 60.0

pub type World {
  pub readonly cave: Cave,
  pub readonly spray: Spray = Spray(),
  pub readonly lamp: Vec2 = stroll(0),
  pub readonly seconds: F64 = 0,
}

pub fn World.new() -> World { World { cave: Chamber.great_hall.build(1) } }

pub fn World.camera(self) -> Camera2d { Camera2d { top_left: Vec2.zero(), size: vec2(512, 320) } }

pub fn World.step(edit self, pointer: Vec2?) {
  @seconds += step_seconds
  @lamp = if pointer is some(at) { @lamp.mix(at, 0.4) } else { @lamp.mix(stroll(@seconds), 0.02) }
  @spray.fade(F32(step_seconds))
  @cave.tick()
  @spray.notice(@cave.drops)
}

// Until someone takes the lamp, it strolls round the chamber by itself.
fn stroll(seconds: F64) -> Vec2 {
  vec2(F32(256 + (seconds * 0.09 - 0.42).sin() * 190), F32(135 - (seconds * 0.21).cos() * 42))
}
