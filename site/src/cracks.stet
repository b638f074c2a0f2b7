// Draws each leak as a wet crack through the roof, with a mark whose size shows its pace.
import gpu
import graphics { RenderPass }
import shading { Quad, Rgba, Vec2, abs, exp, fract, noise, rgb, saturate, smoothstep, vec2 }
import ./cave { Cave }
import ./framing { Area }
import ./leak { mouth }
import ./leak_marks { mark_above_mouth, mark_of }
import ./pace { habits }
import ./water

const gold = rgb(1.6, 1, 0.3)
const length: F32 = 56

// `phase` runs from 0 to 1 between one drop and the next.
data Crack { mouth: Vec2, pace: F32, phase: F32, is_chosen: Bool }

pub fn draw(edit pass: RenderPass, cave: Cave, chosen: Int?, labels: [Area]) {
  cracks = cave.leaks.filter_map(leak => Crack {
    mouth: mark_of(try mouth(cave.stone, leak.x), labels) + vec2(0, mark_above_mouth),
    pace: F32(leak.pace),
    phase: F32(leak.waited) / F32(habits(leak.pace).interval),
    is_chosen: leak.x == chosen,
  })

  pass.draw_quads(
    gpu.Buffer.of(cracks),
    :add,
    crack => Quad.rectangle(crack.mouth - vec2(0, length / 2), vec2(14, length), 0),
    (pixel, crack) => crack.color_at(pixel.position_2d()),
  )
}

fn Crack.color_at(self, at: Vec2) -> Rgba {
  above = @mouth.y - at.y
  wander =
    (noise(vec2(@mouth.x, at.y * 0.11)) - 0.5) * 7 + (noise(vec2(@mouth.x, at.y * 0.5)) - 0.5) * 1.6
  off_line = at.x - @mouth.x - wander * smoothstep(4, 30, above)
  pulse = fract(-above / 30 - @phase).powi(4)
  trickle = exp(off_line * off_line * -9) * smoothstep(length, 0, above) * (0.08 + pulse * 0.22)

  from_mark = (at - @mouth + vec2(0, mark_above_mouth)).length()
  radius = 0.8 + @pace * 0.2
  mark = smoothstep(radius + 0.25, radius - 0.25, from_mark) * 0.3
    + smoothstep(6.5, 0, from_mark).powi(2) * 0.05
  ring = if @is_chosen { smoothstep(0.6, 0.15, abs(from_mark - 4.6)) } else { 0 }
  (water.blue * (trickle + mark) + gold * ring).opaque()
}
