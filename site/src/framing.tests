fn window(width: F64, height: F64) -> Framing {
  var framing = Framing()
  framing.resize(width, height)
  framing
}

test "any window shows the cave's whole height, unstretched" {
  (width, height) = each((1280.0, 800.0), (2560.0, 900.0), (390.0, 800.0))
  camera = window(width, height).camera()
  expect camera.top_left.y < 0.01 and camera.top_left.y + camera.size.y > 319.99
  expect (camera.size.x / camera.size.y - F32(width / height)).abs() < 0.001
}

test "zooming keeps the same place under the pointer" {
  var framing = window(1024, 640)
  framing.follow(Motion { x: 200, y: 100, scale: 2 })
  expect (framing.place_at(200, 100) - vec2(100, 50)).length() < 0.01
  expect (framing.camera().size - vec2(256, 160)).length() < 0.01
}

type Pixels = Int where 200 <= it <= 4_000

test "any cell can be brought into view, in any window and at any zoom" (
  width: Pixels,
  height: Pixels,
  x: stone.GridX,
  y: stone.GridY,
) {
  var framing = window(F64(width), F64(height))
  framing.zoom_about(vec2(100, 100), each(1.0, 2.0, closest))
  place = vec2(F32(x), F32(y)) + 0.5
  framing.bring_into_view(place)

  camera = framing.camera()
  within = (place - camera.top_left) / camera.size
  expect 0 < within.x < 1 and 0 < within.y < 1
}
