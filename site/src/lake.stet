// The lake in front of the cave, which is its drain and its mirror.
import shading { Rgb, Vec2, exp, noise, rgb, vec2 }
import ./stone

pub const level = F32(stone.height)
const deep_water = rgb(0.001, 0.008, 0.016)
const shore_gleam = rgb(0.01, 0.04, 0.055)

// The point in the cave that's mirrored at a point on the lake. The reflection is squashed, so that
// the roof fits in it.
pub fn mirrored(at: Vec2, seconds: F32) -> Vec2 {
  depth = at.y - level
  wave = noise(vec2(at.x * 0.03 + seconds * 0.2, (depth + 1).sqrt() * 5 - seconds * 0.8)) - 0.5
  vec2(
    at.x + wave * (0.8 + depth * 0.09),
    level - depth * (1.3 + depth * 0.028) + wave * depth * 0.1,
  )
}

pub fn tint(reflection: Rgb, at: Vec2) -> Rgb {
  depth = at.y - level
  deep_water
    + reflection * rgb(0.42, 0.6, 0.7) * exp(depth * -0.008)
    + shore_gleam * (exp(depth * -1.2) + exp(depth * -0.12) * 0.2)
}
