fn window(width: F64, height: F64) -> Framing {
  var framing = Framing()
  framing.resize(width, height)
  framing
}

test "any window shows the cave's whole height, unstretched" {
  (width, height) = each((1280.0, 800.0), (2560.0, 900.0), (390.0, 800.0))
  camera = window(width, height).camera()
  expect camera.top_left.y < 0.01 and camera.top_left.y + camera.size.y > 319.99
  expect (camera.size.x / camera.size.y - F32(width / height)).abs() < 0.001
}

test "zooming keeps the same place under the pointer" {
  var framing = window(1024, 640)
  framing.follow(Motion { x: 200, y: 100, scale: 2 })
  expect (framing.place_at(200, 100) - vec2(100, 50)).length() < 0.01
  expect (framing.camera().size - vec2(256, 160)).length() < 0.01
}
