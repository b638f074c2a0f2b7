// How the dripstone looks.
import shading { Rgb, Vec2, cos, exp, noise, rgb, saturate, sin, smoothstep, vec2, vec3 }
import ./light { Light, flame }
import ./maps { Maps }

const ivory = rgb(0.9, 0.8, 0.62)
const honey = rgb(0.8, 0.46, 0.16)
const rust = rgb(0.42, 0.12, 0.04)

// The color of the stone that was laid at an age. Some ages wash more iron out of the soil than
// others, so every formation in the cave has the same run of bands.
fn band(age: F32) -> Rgb {
  iron = noise(vec2(age * 0.09, 2.5)) * 0.2
    + noise(vec2(age * 0.33, 7)) * 0.45
    + noise(vec2(age * 0.95, 3)) * 0.35
  ivory.mix(honey, smoothstep(0.4, 0.55, iron)).mix(rust, smoothstep(0.54, 0.7, iron))
}

pub fn color_at(at: Vec2, maps: Maps, light: Light) -> Rgb {
  (cover, relief) = (maps.cover_at(at), maps.relief_at(at))
  age = maps.age_at(at)

  // A curtain hangs in pleats, and running water leaves fine flutes on everything else.
  curtain = saturate(cover.curtain / max(cover.calcite, 0.01))
  pleat = at.x * 0.55 + noise(at * vec2(0.09, 0.03)) * 7
  flute = noise(at * vec2(0.8, 0.09)) - 0.5
  ripple = noise(at * vec2(0.25, 0.7)) - 0.5
  bumps = vec3(sin(pleat) * curtain * 0.7 + flute * 0.3, ripple * 0.25, 0)
  normal = (relief.normal + bumps).normalize_or_zero()

  color = band(age + cos(pleat) * curtain * 1.3)
  thickness = relief.thickness + sin(pleat).powi(2) * curtain * 4
  color * light.falling_on(at, normal)
    + light.glint(at, normal) * 0.5
    + shining_through(color, thickness) * light.nearness(at).powi(2)
}

// Light that has come through the stone is tinted twice over, which brings out the bands.
fn shining_through(color: Rgb, thickness: F32) -> Rgb {
  flame * color * color * (rgb(0.03, 0.07, 0.14) * -thickness).map(exp) * 3.2
}
