import test_tabs { becomes_true, css, open_tab, wait }
import ./test_helpers/page_steps {
  bottom_of_figures, brightest_in, brightness, color_at, column_news, drag, enter, figures,
  has_water, is_air, look, open_cave, open_without_gpu, pinch, point_at, press_keys, tap, touch,
}

with test_tabs

test "stone is drawn where it has grown, and the lamp shines through it" {
  set_time_limit(10m)
  tab = open_cave()
  point_at(tab, 300, 130)
  look(tab)
  (stalagmite, air, rock) =
    (color_at(tab, 58, 205), color_at(tab, 420, 170), color_at(tab, 250, 20))
  expect stalagmite.r > 100 and stalagmite.r > stalagmite.b
  expect air.b > air.r and air.b > 30
  expect 15 < rock.r < 70 and (Int(rock.r) - rock.b).abs() < 12
  expect brightness(tab, 300, 130) > 700
  unlit_curtain = brightness(tab, 176, 64)

  point_at(tab, 176, 76)
  look(tab)
  expect brightness(tab, 176, 64) > unlit_curtain + 100
  expect brightness(tab, 300, 130) < 250
}

test "drops fall under a stalactite, and the lake ripples and mirrors the stone" {
  set_time_limit(10m)
  tab = open_cave()
  wait(3s)
  look(tab)
  expect has_water(tab, 258.5, 110, 170)
  expect not has_water(tab, 268.5, 110, 170)
  expect brightest_in(tab, (310, 257), (335, 258)) > brightest_in(tab, (400, 257), (425, 258)) + 60
  expect color_at(tab, 62, 282).r > color_at(tab, 20, 282).r + 30
}

test "a tap opens a leak, which is marked in the roof until it's plugged" {
  set_time_limit(10m)
  tab = open_cave()
  expect tab.texts(css(".pace")) == ["New leaks are steady: stalactites"]
    and tab.is_disabled("Plug")

  tap(tab, 90, 150)
  tab.type("Drip rate", "9")
  point_at(tab, 300, 130)
  look(tab)
  expect tab.texts(css(".pace")) == ["This leak is pouring: mounds"]
  expect has_water(tab, 90.5, 44, 50)

  tab.click("Plug")
  look(tab)
  expect not has_water(tab, 90.5, 44, 50) and tab.is_disabled("Plug")
}

test "a leak keeps its mark when the roof is chiseled away to the top" {
  set_time_limit(10m)
  tab = open_cave()
  press_keys(tab, "p 4")
  tap(tab, 258, 3)
  point_at(tab, 300, 130)
  look(tab)
  expect has_water(tab, 258.5, 1, 9)
}

test "a leak in a high roof has its mark below the figures, and not among them" {
  set_time_limit(10m)
  tab = open_cave()
  press_keys(tab, "p 4")
  drag(tab, (478, 60), (478, 16))
  point_at(tab, 200, 130)
  look(tab)

  // The sides of a mark are clear of its crack.
  bottom = bottom_of_figures(tab).ceil().to_int() else panic("it's a number")
  for x in [403.5, 479.8] {
    expect not has_water(tab, x, 0, bottom) and has_water(tab, x, bottom, bottom + 9)
  }
}

test "choosing a leak shows its pace" {
  set_time_limit(10m)
  tab = open_without_gpu()
  tap(tab, 78, 40)
  expect tab.value("Drip rate") == "7"
}

test "a drag draws a ceiling, builds a ledge or cuts a stalagmite down" {
  set_time_limit(10m)
  tab = open_cave()
  tab.click("Ceiling")
  expect tab.is_visible("Drag to draw a new ceiling. A leak on a slope grows a curtain.")
  drag(tab, (380, 150), (430, 150))
  tab.click("Rock")
  drag(tab, (300, 180), (340, 180))
  tab.click("Chisel")
  drag(tab, (235, 205), (280, 205))
  point_at(tab, 30, 130)
  wait(1s)
  look(tab)
  expect not is_air(tab, 400, 130) and is_air(tab, 400, 170)
  expect not is_air(tab, 315, 177) and is_air(tab, 315, 160)
  expect is_air(tab, 254, 186) and not is_air(tab, 258, 218)
}

test "the plaque follows one drop's mineral into the stone and down the drain" {
  set_time_limit(10m)
  tab = open_without_gpu()
  expect tab.is_visible("Drip by Drip")
  expect tab.texts(css("dt")) == ["In stone", "In drops", "Drained", "All mineral"]

  tab.click("Pause")
  enter(tab, "A bare chamber")
  expect tab.texts(css(".age")) == ["0 years"] and figures(tab) == "0 / 0 / 0 / 0"

  tab.click("Ceiling")
  drag(tab, (230, 100), (280, 100))
  tab.click("Leak")
  tap(tab, 256, 150)
  tab.click("Watch")
  wait(400ms)
  tab.click("Pause")
  tab.click("Plug")
  wait(400ms)

  // The drop appears in the first of those 24 ticks, sheds 1 unit in the next, and then 20 in each
  // of the 45 for which it hangs.
  expect figures(tab) == "441 / 1,959 / 0 / 2,400"

  tab.click("Watch")
  wait(3s)
  expect figures(tab) == "901 / 0 / 1,499 / 2,400"
}

test "hurrying closes columns and passes a hundred thousand years" {
  set_time_limit(10m)
  tab = open_without_gpu()
  tab.click("Pause")
  enter(tab, "The Great Hall")
  expect tab.texts(css(".age")) == ["60,000 years"]

  tab.click("Hurry")
  expect becomes_true(7s, () => tab.is_visible(column_news))
  expect tab.has_text(css(".age"), "years · 1 column")

  // The age waits for up to 5 seconds behind the second column.
  expect becomes_true(9s + 5s, () => tab.is_visible("The cave is 100,000 years old."))
}

test "a column is announced only if water closed it" {
  set_time_limit(10m)
  tab = open_without_gpu()
  tab.click("Pause")

  // Each tool adds one: by roofing a stalagmite over, splitting it, and propping up a straw.
  var were_announced = List<Bool>()
  strokes = [
    ("Ceiling", (45.0, 176.0), (80.0, 176.0)),
    ("Chisel", (61.5, 176.0), (61.5, 238.0)),
    ("Rock", (236.0, 110.0), (242.0, 110.0)),
  ]
  for k, (tool, from, to) in strokes {
    tab.click(tool)
    drag(tab, from, to)
    wait(300ms)
    expect tab.has_text(css(".age"), "· {k + 1} column")
    were_announced.push(tab.is_visible(column_news))
  }

  expect were_announced == [false, false, false]
  tab.click("Hurry")
  expect becomes_true(7s, () => tab.is_visible(column_news))
}

test "the keys in the guide find a leak, slow it, plug it and pause" {
  set_time_limit(10m)
  tab = open_without_gpu()
  tab.click("Guide")
  expect tab.has_text(
    css("dialog"),
    "Z undoes, Y redoes, B goes back 1,000 years and N goes forward.",
  )
  tab.click("Keys")
  expect tab.is_visible("Use the tool at the lamp")
  tab.click("Back to the cave")

  // The lamp starts at 165, and the leak at 216 has a pace of 5.
  press_keys(tab, "right ".repeat(8) + "u")
  press_keys(tab, "s")
  expect tab.value("Drip rate") == "4" and not tab.is_disabled("Plug")

  press_keys(tab, "x p 4")
  expect tab.is_disabled("Plug")
  expect tab.texts(css("[aria-pressed=true]")) == ["Chisel", "Pause"]
}

test "a leak that's opened at the strolling lamp is a new one, and not the one in the middle" {
  set_time_limit(10m)
  tab = open_without_gpu()
  press_keys(tab, "u")
  expect tab.texts(css(".pace")) == ["This leak is steady: stalactites"]
}

test "the keys take up the lamp wherever it has strolled to" {
  set_time_limit(10m)
  (delay, keys, x) = each((0s, "u", 166.0), (4s, "right u", 216.0), (12s, "left left u", 303.0))
  tab = open_without_gpu()
  tab.click("Pause")
  enter(tab, "A bare chamber")
  wait(delay)
  press_keys(tab, keys)

  // A tap there finds that leak, and doesn't open a faster one.
  tap(tab, 450, 150)
  tab.type("Drip rate", "9")
  tap(tab, x, 150)
  expect tab.value("Drip rate") == "3"
}

test "a key zooms in on the lamp, and another zooms out again" {
  set_time_limit(10m)
  tab = open_without_gpu()
  tab.click("Pause")
  point_at(tab, 150, 150)
  tab.press("i")

  // The leak at 258 has a pace of 6. It's now shown at 366, where the leak has a pace of 5.
  tap(tab, 366, 150)
  expect tab.value("Drip rate") == "6"

  tab.press("o")
  tap(tab, 366, 150)
  expect tab.value("Drip rate") == "5"
}

test "the keys reach the leaks at both ends of the cave, in any window and zoomed in or not" {
  set_time_limit(10m)
  tab = open_without_gpu()
  width = each(390, 1600)
  tab.resize(width, 480)
  expect tab.bounding_box(css("canvas")).width == F64(width)
  press_keys(tab, "p")
  (zooms, cells_per_press) = each((0, 6), (1, 3))
  for _ in 0..zooms { tab.press("i") }

  // From the lamp at 166 to the leak at 36, and on to the one at 478.
  for (key, cells, pace) in [("left", 132, "2"), ("right", 444, "7")] {
    press_keys(tab, "{key} ".repeat(cells / cells_per_press) + "u")
    expect tab.value("Drip rate") == pace
  }
}

test "a phone is told to drag to the rest of the cave, and a wide window isn't" {
  set_time_limit(10m)
  tab = open_without_gpu()
  expect tab.bounding_box(css("canvas")).width == 768 and tab.count(css(".hint")) == 1

  tab.resize(390, 760)
  wait(200ms)
  expect tab.is_visible("Drag to see the rest of the cave.")

  // The leak at 36 has a pace of 2, and the drag brings it to where 190 was shown.
  drag(tab, (161, 118), (351, 118))
  tap(tab, 190, 118)
  expect tab.value("Drip rate") == "2"

  // One finger would cut the stone.
  tab.click("Chisel")
  expect tab.is_visible("Drag with two fingers to see the rest of the cave.")
}

test "the arrow keys still move the slider" {
  set_time_limit(10m)
  tab = open_without_gpu()
  point_at(tab, 100, 100)
  tab.press_in("Drip rate", "right")
  expect tab.value("Drip rate") == "4"
}

test "the wheel zooms in on a stalagmite's bands" {
  set_time_limit(10m)
  tab = open_cave()
  tab.click("Pause")
  look(tab)
  expect is_air(tab, 254, 170) and not is_air(tab, 254, 184)

  // The wheel turns in the middle of the window, so the stalagmite's top moves down.
  for _ in 0..3 { tab.scroll_by(css("canvas"), 0, -600) }
  point_at(tab, 20, 60)
  look(tab)
  expect is_air(tab, 254, 184) and not is_air(tab, 254, 235)
  blues = List.filled_by(12, k => Int(color_at(tab, 262, F64(215 + 3 * k)).b)).sorted()
  expect blues[11] > blues[0] + 40
}

test "a pinch zooms in about its middle and out again, and taps land on what's shown" {
  set_time_limit(10m)
  tab = open_without_gpu()
  tab.click("Pause")
  pinch(tab, (150, 150), 20, 40)
  expect tab.is_disabled("Plug")

  // The leak at 258 has a pace of 6. It's now shown at 366, where the leak has a pace of 5.
  tap(tab, 366, 150)
  expect tab.value("Drip rate") == "6"

  pinch(tab, (150, 150), 60, 10)
  tap(tab, 366, 150)
  expect tab.value("Drip rate") == "5"
}

test "a pinch with the chisel in hand cuts nothing, though one finger does" {
  set_time_limit(10m)
  tab = open_without_gpu()
  tab.click("Pause")
  tab.click("Chisel")
  wait(300ms)
  before = figures(tab)

  // The first finger starts on a stalagmite.
  pinch(tab, (278, 205), 20, 10)
  wait(300ms)
  expect figures(tab) == before

  touch(tab, 258, 205)
  wait(300ms)
  expect figures(tab) != before
}

test "a new cave replaces one that's been worked on only if the visitor agrees" {
  set_time_limit(10m)
  tab = open_without_gpu()
  press_keys(tab, "p u")
  before = figures(tab)

  enter(tab, "A bare chamber")
  expect figures(tab) == before
  tab.click("Stay")
  wait(300ms)
  expect figures(tab) == before

  enter(tab, "A bare chamber")
  tab.click("Leave")
  wait(300ms)
  expect tab.texts(css(".age")) == ["0 years"]

  // There's nothing to lose in the new one yet.
  tab.reload()
  expect tab.browser_messages() == []
}

test "after any kind of work, both ways out of the cave ask first" {
  set_time_limit(10m)
  tab = open_without_gpu()

  // The lamp goes to the leak at 142, to slow it, plug it, open another, or use each tool. The
  // chisel has to go up to the roof to find any stone.
  work = each("u s", "u x", "left left u", "2 u", "3 u", "4 up up up up up up up up up up u")
  press_keys(tab, "left left left left {work}")

  enter(tab, "A bare chamber")
  expect tab.is_visible("Leave this cave?")
  tab.reload()
  expect tab.browser_messages() == ["Leave site?"]
}

test "the cave outlives the GPU" {
  set_time_limit(10m)
  tab = open_cave()
  tab.click("Rock")
  drag(tab, (300, 180), (340, 180))
  point_at(tab, 30, 130)
  tab.lose_gpu(missing_for: 1s)
  wait(3s)
  look(tab)
  expect not is_air(tab, 315, 177) and is_air(tab, 315, 160)
}

test "a ledge casts a shadow, and stone glows where the lamp's rays don't reach its face" {
  set_time_limit(10m)
  tab = open_cave()
  tab.click("Pause")
  point_at(tab, 320, 160)
  look(tab)
  in_beam = color_at(tab, 320, 198).r

  tab.click("Rock")
  drag(tab, (300, 180), (340, 180))
  point_at(tab, 320, 160)
  look(tab)
  expect color_at(tab, 320, 198).r + 15 < in_beam

  // From inside a stalagmite, the stone itself shades what's farther down.
  point_at(tab, 60, 175)
  look(tab)
  expect color_at(tab, 60, 204).r > 180
}

test "drops splash on a stalagmite, and a severed straw falls in chips" {
  set_time_limit(10m)
  tab = open_cave()
  tab.click("Chisel")
  point_at(tab, 36, 68)
  wait(500ms)
  tap(tab, 36, 68)
  wait(400ms)
  look(tab)

  // The straw ended at 110.
  expect brightest_in(tab, (32, 126), (41, 132)) > 350

  // Only splashes throw water to the left of the stalagmite's drip, and they do so at random.
  var frames = 1
  while brightest_in(tab, (56, 153), (63, 158)) <= 350 {
    look(tab)
    frames += 1
    expect frames <= 5
  }
}

test "a browser without a GPU is told why there's no picture" {
  set_time_limit(10m)
  tab = open_tab("/")
  wait(50ms)
  expect tab.is_visible("This page needs WebGPU.")
}
