// How the limestone looks.
import shading { Rgb, Vec2, fract, mix, noise, rgb, smoothstep, vec2, vec3 }
import ./light { Light }
import ./maps { Maps, inside_walls }

const slate = rgb(0.05, 0.06, 0.085)
const buff = rgb(0.13, 0.105, 0.095)

// Rock is about as bright as the mist, so a thread of it is made paler.
const chalk = rgb(0.15, 0.14, 0.13)

pub fn color_at(at: Vec2, maps: Maps, light: Light) -> Rgb {
  // The beds tilt and sag a little, and each has a dark joint along its top.
  depth = (at.y + at.x * 0.08 + noise(at * 0.018) * 16 + noise(at * 0.13) * 1.6) / 9
  bed = depth + noise(vec2(depth * 0.8, 0.5)) * 1.2
  joint = smoothstep(0, 0.14, fract(bed)) * smoothstep(1, 0.95, fract(bed))
  color = slate.mix(buff, noise(vec2(shading.floor(bed) * 3, at.x * 0.012))) * mix(0.55, 1, joint)

  // The rock's face rounds off toward the cave, and fades into the dark away from it.
  here = bulge(at, maps)
  normal = vec3(here - bulge(at + vec2(0.5, 0), maps), here - bulge(at + vec2(0, 0.5), maps), 0.5)
    .normalize_or_zero()
  nearness = smoothstep(0.98, 0.5, maps.bulk_at(at).bedrock) * smoothstep(-14, 2, inside_walls(at))
  exposure = mix(0.4, 1.7, nearness)
  (color * light.falling_on(at, normal) + light.glint(at, normal) * 0.02) * exposure
    + (color + chalk) * light.around_thread(at, maps)
}

// Rotating by a short vector also scales, and the rotation hides the noise's grid.
fn bulge(at: Vec2, maps: Maps) -> F32 {
  maps.bulk_at(at).bedrock * 14
    + noise(at * vec2(0.07, 0.16)) * 2.6
    + noise(at.rotate(vec2(0.3, 0.2))) * 0.7
    + noise(at.rotate(vec2(0.6, -0.9))) * 0.2
}
