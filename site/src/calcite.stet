// How the dripstone looks.
import shading { Rgb, Vec2, noise, rgb, smoothstep, vec2 }
import ./maps { Maps }

const ivory = rgb(0.9, 0.8, 0.62)
const honey = rgb(0.8, 0.46, 0.16)
const rust = rgb(0.42, 0.12, 0.04)

// The color of the stone that was laid at an age. Some ages wash more iron out of the soil than
// others, so every formation in the cave has the same run of bands.
fn band(age: F32) -> Rgb {
  iron = noise(vec2(age * 0.11, 0.5)) * 0.5
    + noise(vec2(age * 0.37, 7.5)) * 0.35
    + noise(vec2(age * 1.1, 3.5)) * 0.15
  ivory.mix(honey, smoothstep(0.42, 0.54, iron)).mix(rust, smoothstep(0.54, 0.66, iron))
}

pub fn color_at(at: Vec2, maps: Maps) -> Rgb { band(maps.age_at(at)) * maps.relief_at(at).normal.z }
