// What's behind the stone: mist in the lamp's beams, and older galleries that fade into the
// distance. These are only scenery.
import shading { Rgb, Vec2, abs, exp, floor, fract, noise, rgb, smoothstep, vec2 }
import ./light { Light }
import ./maps { Maps }

const far_haze = rgb(0.008, 0.06, 0.095)
const near_dark = rgb(0.002, 0.005, 0.013)
const warm_mist = rgb(0.16, 0.085, 0.03)
const gallery_count = 3

pub fn color_at(at: Vec2, maps: Maps, light: Light) -> Rgb {
  haze = near_dark.mix(far_haze, exp(-((at - vec2(300, 190)) / vec2(210, 105)).length_squared()))
  var color = haze
  for k in 0..gallery_count {
    nearness = F32(k + 1) / F32(gallery_count)

    // Nearer galleries slide a little against the lamp, as they would for someone who carried it.
    seen = at + vec2(light.lamp.x * 0.025 * nearness, 0)
    color = color.mix(haze.mix(near_dark, nearness * 0.68), gallery(seen, nearness))
  }

  mist = 0.6 + 0.8 * noise(at * vec2(0.02, 0.035) + vec2(light.seconds * 0.05, 0))
  beams = light.lamplight(at) * warm_mist * (mist * (0.9 + color.b * 8) * light.nearness(at).sqrt())
  color * (1 - maps.bulk_at(at).bedrock) * (1 - light.nearness(at) * 0.6) + beams
}

// How much of a point is hidden by one gallery's roof and floor.
fn gallery(at: Vec2, nearness: F32) -> F32 {
  x = at.x / (0.6 + nearness) + nearness * 900
  gap = 22 + nearness * 42 + noise(vec2(x * 0.014, 0.5)) * 36
  knuckles = (noise(vec2(x * 0.1, at.y * 0.13)) - 0.5) * 1.6
  from_middle = at.y - 168 + nearness * 10
  spikes = teeth((x + knuckles) / 37) * 105
    + teeth((x + knuckles) / 7) * (if from_middle < 0 { 30 } else { 8 })
  smoothstep(-5, 5, abs(from_middle) + spikes - gap)
}

// A row of spikes that are one apart, and up to one high.
fn teeth(x: F32) -> F32 {
  noise(vec2(floor(x), 0)).powi(2) * smoothstep(1, 0, abs(fract(x) * 2 - 1)).powi(3)
}
