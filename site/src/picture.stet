// Draws a frame: the stone's maps, then the light, then the scene, and last the glow over it.
import browser
import graphics { Frame, Texture }
import shading { Camera2d, Rgb, Vec2, black, direction, exp, noise, smoothstep, transparent }
import ./backdrop
import ./bedrock
import ./calcite
import ./cracks
import ./framing { Area }
import ./lake
import ./light { Light, flame }
import ./maps { Maps, thread_edge }
import ./water
import ./world { World }

const glow_samples = 32

// Turning by this much each time spreads samples evenly around a point.
const golden_angle: F32 = 2.4

// Rock is drawn where its cover is over this.
const rock_edge: F32 = 0.5

// Between a thread of calcite and the rock beside it, the map of threads falls from 1 to
// `thread_edge`. It passes this about where their cells meet.
const thread_core = 1 - thread_edge

// `labels` are where the page has words over the picture.
pub fn draw(world: World, camera: Camera2d, labels: [Area], canvas: HTMLCanvasElement) {
  var frame = Frame.new(canvas)
  pixel_size = camera.size.y / F32(frame.height)
  maps = Maps.draw(edit frame, world.cave.stone)
  light = Light.cast(edit frame, maps, world.lamp.place, F32(world.lamp.seconds))

  scene = frame.render_to_texture(frame.width, frame.height, transparent, (edit pass) => {
    pass.camera = camera
    pass.fill(pixel => scene_at(pixel.position_2d(), maps, light, pixel_size))
    cracks.draw(edit pass, world.cave, world.chosen, labels)
    water.draw(edit pass, world.cave.drops, world.spray, light)
  })

  glow = frame.render_to_texture(320, 200, transparent, (edit pass) => {
    pass.fill(pixel => glow_at(pixel.uv, scene, camera))
  })

  frame.render_to_screen(black, (edit pass) => pass.fill(pixel => {
    vignette = 1.2 - (pixel.uv - 0.5).length_squared() * 1.1
    ((scene.sample(pixel.uv) + glow.sample(pixel.uv)).rgb() * vignette).map(film_curve)
  }))
}

fn scene_at(at: Vec2, maps: Maps, light: Light, pixel_size: F32) -> Rgb {
  is_lake = at.y > lake.level
  seen = if is_lake { lake.mirrored(at, light.seconds) } else { at }
  lamp = flame * (7 / (1 + (seen - light.lamp).length_squared() * 1.2))
  color = cave_at(seen, maps, light, if is_lake { pixel_size * 2.5 } else { pixel_size }) + lamp
  if is_lake { lake.tint(color, at) } else { color }
}

fn cave_at(at: Vec2, maps: Maps, light: Light, pixel_size: F32) -> Rgb {
  (cover, threads) = (maps.cover_at(at), maps.threads_at(at))
  edge = min(pixel_size * 0.35, 0.4)
  crags = (noise(at * 0.45) - 0.5) * 0.55

  // Crags don't hide a thread of calcite that fills a crack. In the thread's core this limit is
  // under the rock's edge, and away from any thread it's too high to matter.
  most_rock = rock_edge + thread_core - threads.calcite
  craggy = min(cover.bedrock * (1 + crags), most_rock)
  rock =
    max(smoothstep(rock_edge - edge, rock_edge + edge, craggy), thread_shown(threads.bedrock, edge))

  dripstone = max(
    smoothstep(0.55 - edge, 0.55 + edge, cover.calcite + min(cover.bedrock, cover.calcite)),
    thread_shown(threads.calcite, edge),
  )

  var color = black
  if rock < 1 and dripstone < 1 { color = backdrop.color_at(at, maps, light) }
  if rock < 1 and dripstone > 0 {
    color = color.mix(calcite.color_at(at, maps, light, pixel_size), dripstone)
  }

  if rock > 0 { color = color.mix(bedrock.color_at(at, maps, light), rock) }
  color
}

// A thread fades only outside its edge, so that large pixels widen it and don't dim it.
fn thread_shown(amount: F32, edge: F32) -> F32 {
  smoothstep(max(thread_edge - 2 * edge, 0), thread_edge, amount)
}

fn glow_at(uv: Vec2, scene: Texture, camera: Camera2d) -> Rgb {
  var sum = black
  for k in 0..glow_samples {
    offset = direction(F32(k) * golden_angle) * (F32(k) * 9 / F32(glow_samples))
    color = scene.sample(uv + offset / camera.size).rgb().min(shading.gray(1.5))
    sum += color * smoothstep(0.3, 1.2, color.r)
  }

  sum * (0.25 / F32(glow_samples))
}

// Lets bright colors fade gently to white.
fn film_curve(amount: F32) -> F32 { 1 - exp(amount * -1.3) }
