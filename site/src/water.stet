// Draws the drops, their splashes and the rings that they make on the lake.
import gpu
import graphics { RenderPass }
import shading { Quad, Rgb, Rgba, Vec2, exp, random, rgb, saturate, sin, smoothstep, vec2 }
import ./drop { Drop }
import ./lake
import ./light { Light }
import ./pace { habits }
import ./spray { Kind, Splash, Spray, center }

pub const blue = rgb(0.25, 0.72, 1.1)
const chip_color = rgb(0.7, 0.42, 0.18)
const droplets_per_splash = 5
const splash_seconds = Kind.on_stone.seconds
const widest_ring = vec2(26, 4.5)

// A bead of water, which trails off toward its tail.
data Bead { head: Vec2, tail: Vec2, radius: F32, brightness: F32, color: Rgb = blue }

pub fn draw(edit pass: RenderPass, drops: [Drop], spray: Spray, light: Light) {
  var beads = drops.map(bead_of) + spray.chips.map(chip)
  for splash in spray.splashes {
    if splash.age < splash_seconds {
      for k in 0..droplets_per_splash { beads.push(droplet(splash, k)) }
    }
  }

  pass.draw_quads(
    gpu.Buffer.of(spray.splashes.filter(splash => splash.kind == :on_lake)),
    :add,
    splash => Quad.rectangle(ring_center(splash), widest_ring * 2, 0),
    (pixel, splash) => rings_at(pixel.position_2d(), splash),
  )
  pass.draw_quads(
    gpu.Buffer.of(beads),
    :alpha,
    bead => Quad.stroke(bead.tail, bead.head, bead.radius * 1.3),
    (pixel, bead) => bead.color_at(pixel.position_2d(), light),
  )
}

// A drop dims as it gives up its mineral.
fn bead_of(drop: Drop) -> Bead {
  head = center(drop.at)
  brightness = 0.35 + 0.6 * F32(drop.mineral) / F32(pace.load)
  match drop.motion {
    :hanging(ticks) => {
      swelling = F32(ticks) / F32(habits(drop.pace).interval)
      Bead {
        head: head + vec2(0, swelling * 1.2),
        tail: head - vec2(0, 0.6),
        radius: 0.6 + swelling * 0.7,
        brightness: 1,
      }
    }
    :falling(ticks) => Bead {
      head,
      tail: head - vec2(0, min(1 + F32(ticks) * 0.4, 11)),
      radius: 0.8,
      brightness: 1,
    }
    else => Bead { head, tail: head - vec2(0, 0.8), radius: 0.75, brightness }
  }
}

fn droplet(splash: Splash, k: Size) -> Bead {
  seed = Int(splash.seed) + 2 * k
  thrown = vec2(random(seed) * 56 - 28, -14 - random(seed + 1) * 30)
  head = splash.at + thrown * splash.age + vec2(0, 110 * splash.age * splash.age)
  Bead {
    head,
    tail: head - thrown * 0.015,
    radius: 0.42,
    brightness: if head.y < lake.level { 1 - splash.age / splash_seconds } else { 0 },
  }
}

fn chip(splash: Splash) -> Bead {
  thrown = vec2(random(splash.seed) * 16 - 8, random(splash.seed +% 1) * 20)
  head = splash.at + thrown * splash.age + vec2(0, 150 * splash.age * splash.age)
  brightness = if head.y < lake.level { 1 - splash.age / splash.kind.seconds } else { 0 }
  Bead { head, tail: head - vec2(0.3, 0.6), radius: 0.8, brightness, color: chip_color }
}

fn Bead.color_at(self, at: Vec2, light: Light) -> Rgba {
  along = saturate((at - @tail).dot(@head - @tail) / (@head - @tail).length_squared())
  off_center = (at - @tail.mix(@head, along)).length() / (@radius * (0.5 + along * 0.5))
  sparkle = exp((at - @head + @radius * 0.25).length_squared() * -7 / (@radius * @radius))
  color = @color + (light.lamplight(at) * 3 + 1) * sparkle
  color.with_alpha(smoothstep(1.25, 0.7, off_center) * @brightness * (0.15 + along * along * 0.85))
}

fn ring_center(splash: Splash) -> Vec2 { splash.at + vec2(0, splash.age * 1.6) }

fn rings_at(at: Vec2, splash: Splash) -> Rgba {
  progress = splash.age / splash.kind.seconds
  behind = progress - ((at - ring_center(splash)) / widest_ring).length()
  crests = sin(behind * 24).powi(4) * smoothstep(0, 0.03, behind) * smoothstep(0.35, 0, behind)
  on_water = smoothstep(0, 0.5, at.y - lake.level)
  blue.with_alpha(crests * on_water * (1 - progress).powi(2) * 0.4)
}
