// The lamp, and the cave's own dim light.
import graphics { Frame, Texture }
import shading { Rgb, Vec2, Vec3, black, exp, rgb, saturate, smoothstep, transparent, vec3 }
import ./maps { Maps, grid_size }

pub const flame = rgb(1, 0.78, 0.5)
const floodlight = rgb(0.55, 0.46, 0.39)
const lake_glow = rgb(0.025, 0.12, 0.21)

// How much of each color one cell of stone takes out of a ray. Calcite turns the light amber.
const calcite_shade = rgb(0.085, 0.15, 0.28)
const bedrock_shade = rgb(0.2, 0.22, 0.24)
const ray_steps = 64

// The lamp hangs this many cells in front of the picture.
const lamp_distance: F32 = 26

pub type Light { pub readonly lamp: Vec2, pub readonly seconds: F32, shadows: Texture }

pub fn Light.cast(edit frame: Frame, maps: Maps, lamp: Vec2, seconds: F32) -> Light {
  shadows = frame.render_to_texture(256, 128, transparent, (edit pass) => {
    pass.fill(pixel => let_through(maps, pixel.uv * grid_size, lamp))
  })

  Light { lamp, seconds, shadows }
}

// The share of the lamp's light that the stone lets through to a point.
fn let_through(maps: Maps, to: Vec2, lamp: Vec2) -> Rgb {
  distance = (lamp - to).length()
  var shade = black
  for k in 0..ray_steps {
    along = (F32(k) + 0.5) / F32(ray_steps)
    cover = maps.cover_at(lamp.mix(to, along))

    // Rock that's right behind the lamp doesn't put it out.
    shade += calcite_shade * cover.calcite
      + bedrock_shade * (cover.bedrock * smoothstep(10, 50, along * distance))
  }

  (shade * (-distance / F32(ray_steps))).map(exp)
}

// How bright the lamp would be at a point if nothing were in the way.
pub fn Light.nearness(self, at: Vec2) -> F32 { 1 / (1 + (at - @lamp).length_squared() / 2600) }

pub fn Light.lamplight(self, at: Vec2) -> Rgb {
  flame * @shadows.sample(at / grid_size).rgb() * @nearness(at)
}

fn Light.toward_lamp(self, at: Vec2) -> Vec3 {
  Vec3.of(@lamp - at, lamp_distance).normalize_or_zero()
}

// All the light that falls on a surface: from a floodlight, up from the lake, and from the lamp.
pub fn Light.falling_on(self, at: Vec2, normal: Vec3) -> Rgb {
  floodlight * saturate(normal.dot(vec3(-0.6, -0.35, 0.72))).powi(3)
    + lake_glow * (0.12 + saturate(normal.dot(vec3(0.75, 0.65, 0.05))))
    + @lamplight(at) * (1.1 * saturate(normal.dot(@toward_lamp(at))))
}

// Light gets all round a bare thread of stone, which keeps it plain to see wherever the lamp is.
pub fn Light.around_thread(self, at: Vec2, maps: Maps) -> Rgb {
  (@lamplight(at) + 0.5) * maps.threads_at(at).bareness
}

// The highlights on a wet surface.
pub fn Light.glint(self, at: Vec2, normal: Vec3) -> Rgb {
  halfway = (@toward_lamp(at) + vec3(0, 0, 1)).normalize_or_zero()
  @lamplight(at) * (2 * saturate(normal.dot(halfway)).powi(60))
    + floodlight * (0.5 * saturate(normal.dot(vec3(-0.42, -0.16, 0.893))).powi(70))
}
