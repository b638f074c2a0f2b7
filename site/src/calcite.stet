// How the dripstone looks.
import math { tau }
import shading { Rgb, Vec2, Vec3, cos, exp, mix, noise, rgb, saturate, sin, smoothstep, vec2, vec3 }
import ./light { Light, flame }
import ./maps { Maps }

const ivory = rgb(0.92, 0.88, 0.8)
const honey = rgb(0.86, 0.55, 0.2)
const rose = rgb(0.82, 0.42, 0.34)
const rust = rgb(0.46, 0.12, 0.05)

// `pixel_size` is in cells.
pub fn color_at(at: Vec2, maps: Maps, light: Light, pixel_size: F32) -> Rgb {
  (cover, relief, age) = (maps.cover_at(at), maps.relief_at(at), maps.age_at(at))

  // A curtain hangs in pleats, which bend its bands and double it over.
  curtain = saturate(cover.curtain / max(cover.calcite, 0.01))
  pleat = at.x * 0.55 + noise(at * vec2(0.09, 0.03)) * 7
  normal =
    (relief.normal + vec3(sin(pleat) * curtain * 0.6, 0, 0) + fluting(at)).normalize_or_zero()
  thickness = relief.thickness + sin(pleat).powi(2) * curtain * 6
  color = band(age.millennia + cos(pleat) * curtain * 1.5, age.change_per_cell * pixel_size)

  color * (light.falling_on(at, normal) + light.around_thread(at, maps) * 0.5)
    + light.glint(at, normal) * (0.6 + crystals(at, light.lamp) * 3)
    + shining_through(color, thickness) * (light.nearness(at).powi(2) + 0.012)
}

// The color of the stone that was laid at an age. Some ages wash more iron out of the soil than
// others, so every formation in the cave has the same run of bands. `span` is how many millennia
// fall within one pixel.
fn band(millennia: F32, span: F32) -> Rgb {
  iron = swing(millennia, span, 37) * 0.3
    + swing(millennia, span, 12) * 0.4
    + swing(millennia, span, 4.3) * 0.25
    + swing(millennia, span, 1.5) * 0.12
  stain = honey.mix(rose, smoothstep(0, 1.3, swing(millennia, span, 61)))
  ivory.mix(stain, smoothstep(-0.4, 0.15, iron)).mix(rust, smoothstep(0.15, 0.75, iron))
}

// An uneven wave that repeats after about `period` millennia. It fades where it's too fine to draw.
fn swing(millennia: F32, span: F32, period: F32) -> F32 {
  cycles = millennia / period
  sin(cycles * tau + noise(vec2(cycles, period)) * 5) * smoothstep(0.4, 0.12, span / period)
}

// Running water leaves fine grooves and ripples.
fn fluting(at: Vec2) -> Vec3 {
  vec3(noise(at * vec2(0.7, 0.09)) - 0.5, noise(at * vec2(0.2, 0.45)) - 0.5, 0) * 0.32
}

// Tiny facets, which catch the light in turn as the lamp moves.
fn crystals(at: Vec2, lamp: Vec2) -> F32 {
  smoothstep(0.6, 0.85, noise(at.rotate(vec2(1.3, 0.8))) * noise(at * 0.4 + lamp * 0.1))
}

// Light that has come through the stone is tinted twice over, which brings out the bands.
fn shining_through(color: Rgb, thickness: F32) -> Rgb {
  flame * color * color * (rgb(0.035, 0.08, 0.16) * -thickness).map(exp) * 2.6
}
