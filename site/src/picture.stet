// Draws a frame.
import browser
import graphics { Frame }
import shading { Camera2d, Rgb, Vec2, black, gray, smoothstep }
import ./calcite
import ./maps { Maps }
import ./world { World }

pub fn draw(world: World, canvas: HTMLCanvasElement) {
  var frame = Frame.new(canvas)
  stone = Maps.draw(edit frame, world.cave.stone)
  frame.render_to_screen(black, (edit pass) => {
    pass.camera = Camera2d { top_left: Vec2.zero(), size: shading.vec2(512, 320) }
    pass.fill(pixel => cave_at(pixel.position_2d(), stone))
  })
}

fn cave_at(at: Vec2, maps: Maps) -> Rgb {
  cover = maps.cover_at(at)
  black
    .mix(calcite.color_at(at, maps), smoothstep(0.4, 0.6, cover.calcite))
    .mix(gray(0.05), smoothstep(0.4, 0.6, cover.bedrock))
}
