// Carrying the lamp and using the tools by the keys.
import test_tabs { css, wait }
import ../test_helpers/page_steps { enter, open_without_gpu, press_keys, tap }

with test_tabs

test "the keys in the guide find a leak, slow it, plug it and pause" {
  set_time_limit(10m)
  tab = open_without_gpu()
  tab.click("Guide")
  expect tab.has_text(
    css("dialog"),
    "Z undoes, Y redoes, B goes back 1,000 years and N goes forward.",
  )
  tab.click("Keys")
  expect tab.is_visible("Use the tool at the lamp")
  tab.click("Back to the cave")

  // The lamp starts at 165, and the leak at 216 has a pace of 5.
  press_keys(tab, "right ".repeat(8) + "u")
  press_keys(tab, "s")
  expect tab.value("Drip rate") == "4" and not tab.is_disabled("Plug")

  press_keys(tab, "x p 4")
  expect tab.is_disabled("Plug")
  expect tab.texts(css("[aria-pressed=true]")) == ["Chisel", "Pause"]
}

test "a leak that's opened at the strolling lamp is a new one, and not the one in the middle" {
  set_time_limit(10m)
  tab = open_without_gpu()
  press_keys(tab, "u")
  expect tab.texts(css(".pace")) == ["This leak is steady: stalactites"]
}

test "the keys take up the lamp wherever it has strolled to" {
  set_time_limit(10m)
  (delay, keys, x) = each((0s, "u", 166.0), (4s, "right u", 216.0), (12s, "left left u", 303.0))
  tab = open_without_gpu()
  tab.click("Pause")
  enter(tab, "A bare chamber")
  wait(delay)
  press_keys(tab, keys)

  // A tap there finds that leak, and doesn't open a faster one.
  tap(tab, 450, 150)
  tab.type("Drip rate", "9")
  tap(tab, x, 150)
  expect tab.value("Drip rate") == "3"
}

test "the keys reach the leaks at both ends of the cave, in any window and zoomed in or not" {
  set_time_limit(10m)
  tab = open_without_gpu()
  width = each(390, 1600)
  tab.resize(width, 480)
  expect tab.bounding_box(css("canvas")).width == F64(width)
  press_keys(tab, "p")
  (zooms, cells_per_press) = each((0, 6), (1, 3))
  for _ in 0..zooms { tab.press("i") }

  // From the lamp at 166 to the leak at 36, and on to the one at 478.
  for (key, cells, pace) in [("left", 132, "2"), ("right", 444, "7")] {
    press_keys(tab, "{key} ".repeat(cells / cells_per_press) + "u")
    expect tab.value("Drip rate") == pace
  }
}
