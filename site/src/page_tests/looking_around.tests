// Zooming, and dragging the view.
import test_tabs { css, wait }
import ../test_helpers/page_steps {
  color_at, drag, figures, is_air, look, open_cave, open_without_gpu, pinch, point_at, tap, touch,
}

with test_tabs

test "a key zooms in on the lamp, and another zooms out again" {
  set_time_limit(10m)
  tab = open_without_gpu()
  tab.click("Pause")
  point_at(tab, 150, 150)
  tab.press("i")

  // The leak at 258 has a pace of 6. It's now shown at 366, where the leak has a pace of 5.
  tap(tab, 366, 150)
  expect tab.value("Drip rate") == "6"

  tab.press("o")
  tap(tab, 366, 150)
  expect tab.value("Drip rate") == "5"
}

test "the wheel zooms in on a stalagmite's bands" {
  set_time_limit(10m)
  tab = open_cave()
  tab.click("Pause")
  look(tab)
  expect is_air(tab, 254, 170) and not is_air(tab, 254, 184)

  // The wheel turns in the middle of the window, so the stalagmite's top moves down.
  for _ in 0..3 { tab.scroll_by(css("canvas"), 0, -600) }
  point_at(tab, 20, 60)
  look(tab)
  expect is_air(tab, 254, 184) and not is_air(tab, 254, 235)
  blues = List.filled_by(12, k => Int(color_at(tab, 262, F64(215 + 3 * k)).b)).sorted()
  expect blues[11] > blues[0] + 40
}

test "a pinch zooms in about its middle and out again, and taps land on what's shown" {
  set_time_limit(10m)
  tab = open_without_gpu()
  tab.click("Pause")
  pinch(tab, (150, 150), 20, 40)
  expect tab.is_disabled("Plug")

  // The leak at 258 has a pace of 6. It's now shown at 366, where the leak has a pace of 5.
  tap(tab, 366, 150)
  expect tab.value("Drip rate") == "6"

  pinch(tab, (150, 150), 60, 10)
  tap(tab, 366, 150)
  expect tab.value("Drip rate") == "5"
}

test "a pinch with the chisel in hand cuts nothing, though one finger does" {
  set_time_limit(10m)
  tab = open_without_gpu()
  tab.click("Pause")
  tab.click("Chisel")
  wait(300ms)
  before = figures(tab)

  // The first finger starts on a stalagmite.
  pinch(tab, (278, 205), 20, 10)
  wait(300ms)
  expect figures(tab) == before

  touch(tab, 258, 205)
  wait(300ms)
  expect figures(tab) != before
}

test "a phone is told to drag to the rest of the cave, and a wide window isn't" {
  set_time_limit(10m)
  tab = open_without_gpu()
  expect tab.bounding_box(css("canvas")).width == 768 and tab.count(css(".hint")) == 1

  tab.resize(390, 760)
  wait(200ms)
  expect tab.is_visible("Drag to see the rest of the cave.")

  // The leak at 36 has a pace of 2, and the drag brings it to where 190 was shown.
  drag(tab, (161, 118), (351, 118))
  tap(tab, 190, 118)
  expect tab.value("Drip rate") == "2"

  // One finger would cut the stone.
  tab.click("Chisel")
  expect tab.is_visible("Drag with two fingers to see the rest of the cave.")
}
