import test_tabs { BrowserTab, becomes_true, css, open_blank_tab, wait }
import ./test_helpers/page_steps {
  age, column_news, drag, drag_rate, enter, far_end, figures, go_to, has_water, hurry_past, is_air,
  look, mark_y, open_cave, open_one_leak, open_without_gpu, point_at, press_keys, tap,
}

with test_tabs

const one_leak_at_20_000 = "270,964 / 9,265 / 7,771 / 288,000"
const one_leak_at_50_000 = "699,566 / 7,863 / 7,771 / 715,200"

fn press_button(tab: BrowserTab, label: Str) {
  tab.click(label)
  wait(300ms)
}

test "the timeline shows the Great Hall's years in any order, and announces nothing" {
  set_time_limit(10m)
  tab = open_without_gpu()
  hurry_past(tab, 120_000)
  (left, last_year) = (figures(tab), far_end(tab))
  expect not tab.is_visible("In the past") and tab.value("Year") == tab.attribute("Year", "max")

  for (year, plaque, expected) in [
    (0, "0 years", "0 / 0 / 0 / 0"),
    (100_000, "100,000 years · 2 columns", "17,275,838 / 134,759 / 1,263,803 / 18,674,400"),
    (60_000, "60,000 years", "10,627,586 / 113,522 / 469,292 / 11,210,400"),
    (99_000, "99,000 years · 1 column", "17,122,514 / 115,465 / 1,232,421 / 18,470,400"),
    (120_000, "120,000 years · 4 columns", "20,290,182 / 145,610 / 1,963,408 / 22,399,200"),
  ] {
    go_to(tab, year)
    expect tab.texts(css(".age")) == [plaque] and figures(tab) == expected
    expect tab.is_visible("In the past") and tab.count(css(".toast")) == 0
  }

  tab.press_in("Year", "end")
  wait(400ms)
  expect figures(tab) == left and far_end(tab) == last_year and not tab.is_visible("In the past")

  // A replay does announce things.
  go_to(tab, 99_000)
  tab.click("Watch")
  expect becomes_true(3s, () => tab.is_visible(column_news))
  expect becomes_true(10s, () => tab.is_visible("The cave is 100,000 years old."))

  enter(tab, "A bare chamber")
  expect age(tab) < 1_000 and tab.attribute("Year", "max") == "1000"
}

test "B and N pause and go a step" {
  set_time_limit(10m)
  tab = open_without_gpu()
  var ages = List<Int>()
  for key in ["b", "b", "b", "n"] {
    tab.press(key)
    wait(400ms)
    ages.push(age(tab))
  }

  expect ages == [60_000, 59_000, 58_000, 59_000] and tab.value("Year") == "59000"
  expect tab.texts(css("[aria-pressed=true]")) == ["Leak", "Pause"]
}

test "a long jump says that it's working, and a change waits for it while the controls answer" {
  set_time_limit(10m)
  tab = open_without_gpu()
  tab.click("Pause")
  enter(tab, "A bare chamber")
  for _ in 0..6 { tab.press("f") }
  for _ in 0..55 {
    for key in ["u", "right"] { tab.press(key) }
  }

  hurry_past(tab, 5_000)
  tab.type("Year", "3000")
  expect tab.is_visible("Working…") and age(tab) > 5_000
  tab.press("3")
  expect tab.texts(css("[aria-pressed=true]")) == ["Rock", "Pause"] and tab.is_visible("Working…")
  tab.press("u")

  expect becomes_true(10s, () => not tab.is_visible("Working…"))
  wait(200ms)
  expect age(tab) == 3_000 and far_end(tab) == "3,000"
}

test "a leak from a later year has no mark and isn't chosen, and looking round loses nothing" {
  set_time_limit(10m)
  tab = open_cave()
  open_one_leak(tab)
  hurry_past(tab, 60_000)
  go_to(tab, 50_000)
  expect figures(tab) == one_leak_at_50_000
  tap(tab, 300, 150)
  expect not tab.is_disabled("Plug") and tab.count(css(".marks span")) == 2

  go_to(tab, 20_000)
  point_at(tab, 30, 130)
  look(tab)
  expect not has_water(tab, 300.5, 50, 56) and has_water(tab, 150.5, 50, 56)
  expect tab.is_disabled("Plug") and figures(tab) == one_leak_at_20_000

  tab.type("Drip rate", "9")
  wait(200ms)
  expect tab.texts(css(".pace")) == ["New leaks are pouring: mounds"]
  tap(tab, 150, mark_y)
  expect tab.value("Drip rate") == "5" and far_end(tab) == "50,000"

  go_to(tab, 50_000)
  look(tab)
  expect has_water(tab, 300.5, 50, 56)
}

test "a replayed stroke that adds a column isn't announced" {
  set_time_limit(10m)
  tab = open_without_gpu()
  press_keys(tab, "p 2")
  drag(tab, (45, 176), (80, 176))
  go_to(tab, 60_000)
  expect tab.texts(css(".age")) == ["60,000 years"]

  tab.click("Watch")
  wait(1500ms)
  expect tab.has_text(css(".age"), "1 column") and not tab.is_visible(column_news)
}

// ## Undo

test "one Undo mends a drag of the chisel, and after Redo a replay cuts the pendant again" {
  set_time_limit(10m)
  tab = open_cave()
  open_one_leak(tab)
  hurry_past(tab, 60_000)
  last_year = far_end(tab)
  go_to(tab, 50_000)
  tab.click("Chisel")
  point_at(tab, 120, 80)
  tab.pointer_down()
  for x in [140, 160, 180] { point_at(tab, F64(x), 80) }
  tab.pointer_up()
  point_at(tab, 400, 130)
  cut = "554,398 / 7,863 / 152,939 / 715,200"
  expect figures(tab) == cut and far_end(tab) == "50,000"

  press_button(tab, "Undo")
  look(tab)
  expect figures(tab) == one_leak_at_50_000 and far_end(tab) == last_year
  expect not is_air(tab, 150.5, 95)
  press_button(tab, "Redo")
  look(tab)
  expect figures(tab) == cut and far_end(tab) == "50,000" and tab.is_disabled("Redo")
  expect is_air(tab, 150.5, 95)

  hurry_past(tab, 60_000)
  go_to(tab, 20_000)
  hurry_past(tab, 51_000)
  expect tab.texts(css("dd"))[2] == "152,939" and tab.is_visible("In the past")
  go_to(tab, 60_000)
  expect figures(tab) == "697,995 / 8,266 / 152,939 / 859,200"
}

test "one Undo takes back a drag of the rate, and New cave asks even when all is undone" {
  set_time_limit(10m)
  tab = open_without_gpu()
  open_one_leak(tab)
  hurry_past(tab, 60_000)
  go_to(tab, 20_000)
  drag_rate(tab, [5, 6, 7, 8, 9])
  hurry_past(tab, 50_000)
  go_to(tab, 50_000)
  expect figures(tab) == "1,682,335 / 34,037 / 71,628 / 1,788,000"

  tab.click("Hurry")
  press_button(tab, "Undo")
  expect age(tab) == 20_000 and tab.value("Drip rate") == "5" and not tab.is_disabled("Plug")
  go_to(tab, 50_000)
  expect figures(tab) == one_leak_at_50_000

  // The keys still work once the button that has the focus is disabled.
  press_button(tab, "Undo")
  expect age(tab) == 0 and tab.is_disabled("Undo") and tab.is_disabled("Plug")
  for (key, year) in [("y", 50_000), ("z", 0)] {
    press_keys(tab, key)
    expect age(tab) == year
  }

  enter(tab, "A bare chamber")
  tab.click("Stay")
  expect not tab.is_disabled("Redo")
  tap(tab, 300, 150)
  expect tab.is_disabled("Redo") and not tab.is_disabled("Undo")

  enter(tab, "A bare chamber")
  press_button(tab, "Leave")
  expect tab.is_disabled("Undo") and tab.is_disabled("Redo") and tab.count(css(".marks span")) == 0
}

test "each drag and each key press is a change of its own" {
  set_time_limit(10m)
  tab = open_without_gpu()
  tab.press("z")
  expect tab.texts(css("[aria-pressed=true]")) == ["Leak", "Watch"]

  for key in "u f f 3 u down u".words() { tab.press(key) }
  for y in [120.0, 140.0] { drag(tab, (300, y), (340, y)) }
  for rates in [[5, 6, 5], [5, 7, 8]] { drag_rate(tab, rates) }
  for _ in 0..2 { tab.press_in("Drip rate", "left") }
  press_button(tab, "Plug")

  var rates = List<Text>()
  while not tab.is_disabled("Undo") {
    press_button(tab, "Undo")
    rates.push(tab.value("Drip rate"))
  }

  expect rates.join(" ") == "6 7 8 5 5 5 5 5 5 4 3 3"
}

test "the timeline, Undo and Redo cover no other control, nor the cave above the lake" {
  set_time_limit(10m)
  (width, height, waterline) = each((1024, 640, 512.0), (390, 760, 563.0))
  tab = open_blank_tab()
  if each(false, true) { tab.add_touch_screen() }
  tab.resize(width, height)
  tab.set_frame_rate(10)
  tab.visit("/")
  wait(300ms)

  bar = tab.bounding_box(css(".controls"))
  expect bar.y >= waterline and bar.y + bar.height <= F64(height)
  controls = tab.bounding_boxes(css(".controls :is(button, input)"))
  for k, control in controls {
    expect control.x >= 0 and control.x + control.width <= F64(width)
    expect not controls[..k].any(other => other.overlaps(control))
  }

  expect tab.bounding_box("Year").width > 150
}

// ## Announcements

test "the new column and the age are announced in turn, clear of the hint and the controls" {
  set_time_limit(10m)
  tab = open_without_gpu()
  (width, height) = each((1024, 640), (390, 760))
  tab.resize(width, height)
  expect tab.bounding_box(css("canvas")).width == F64(width)
  hurry_past(tab, 99_000)
  go_to(tab, 99_000)

  tab.click("Watch")
  var shown = List<Text>()
  for _ in 0..15 {
    wait(1s)
    toasts = tab.texts(css(".toast > span[id]"))
    expect toasts.size <= 1
    text = toasts.first() else continue
    shown.push(text)
    for other in ["footer", ".plaque dl"] {
      expect not tab.bounding_box(css(".toast")).overlaps(tab.bounding_box(css(other)))
    }
  }

  expect shown.count(text => text == column_news) >= 3
  expect shown.count(text => text == "The cave is 100,000 years old.") >= 3
  expect tab.count(css(".toast")) == 0
}
