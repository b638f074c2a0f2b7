// Undo and Redo, and what counts as one change.
import test_tabs { css }
import ../test_helpers/page_steps {
  age, drag, drag_rate, enter, far_end, figures, go_to, hurry_past, is_air, look,
  one_leak_at_50_000, open_cave, open_one_leak, open_without_gpu, point_at, press_button,
  press_keys, tap,
}

with test_tabs

test "one Undo mends a drag of the chisel, and after Redo a replay cuts the pendant again" {
  set_time_limit(10m)
  tab = open_cave()
  open_one_leak(tab)
  hurry_past(tab, 60_000)
  last_year = far_end(tab)
  go_to(tab, 50_000)
  tab.click("Chisel")
  point_at(tab, 120, 80)
  tab.pointer_down()
  for x in [140, 160, 180] { point_at(tab, F64(x), 80) }
  tab.pointer_up()
  point_at(tab, 400, 130)
  cut = "554,398 / 7,863 / 152,939 / 715,200"
  expect figures(tab) == cut and far_end(tab) == "50,000"

  press_button(tab, "Undo")
  look(tab)
  expect figures(tab) == one_leak_at_50_000 and far_end(tab) == last_year
  expect not is_air(tab, 150.5, 95)
  press_button(tab, "Redo")
  look(tab)
  expect figures(tab) == cut and far_end(tab) == "50,000" and tab.is_disabled("Redo")
  expect is_air(tab, 150.5, 95)

  hurry_past(tab, 60_000)
  go_to(tab, 20_000)
  hurry_past(tab, 51_000)
  expect tab.texts(css("dd"))[2] == "152,939" and tab.is_visible("In the past")
  go_to(tab, 60_000)
  expect figures(tab) == "697,995 / 8,266 / 152,939 / 859,200"
}

test "one Undo takes back a drag of the rate, and New cave asks even when all is undone" {
  set_time_limit(10m)
  tab = open_without_gpu()
  open_one_leak(tab)
  hurry_past(tab, 60_000)
  go_to(tab, 20_000)
  drag_rate(tab, [5, 6, 7, 8, 9])
  hurry_past(tab, 50_000)
  go_to(tab, 50_000)
  expect figures(tab) == "1,682,335 / 34,037 / 71,628 / 1,788,000"

  tab.click("Hurry")
  press_button(tab, "Undo")
  expect age(tab) == 20_000 and tab.value("Drip rate") == "5" and not tab.is_disabled("Plug")
  go_to(tab, 50_000)
  expect figures(tab) == one_leak_at_50_000

  // The keys still work once the button that has the focus is disabled.
  press_button(tab, "Undo")
  expect age(tab) == 0 and tab.is_disabled("Undo") and tab.is_disabled("Plug")
  for (key, year) in [("y", 50_000), ("z", 0)] {
    press_keys(tab, key)
    expect age(tab) == year
  }

  enter(tab, "A bare chamber")
  tab.click("Stay")
  expect not tab.is_disabled("Redo")
  tap(tab, 300, 150)
  expect tab.is_disabled("Redo") and not tab.is_disabled("Undo")

  enter(tab, "A bare chamber")
  press_button(tab, "Leave")
  expect tab.is_disabled("Undo") and tab.is_disabled("Redo") and tab.count(css(".marks span")) == 0
}

test "each drag and each key press is a change of its own" {
  set_time_limit(10m)
  tab = open_without_gpu()
  tab.press("z")
  expect tab.texts(css("[aria-pressed=true]")) == ["Leak", "Watch"]

  for key in "u f f 3 u down u".words() { tab.press(key) }
  for y in [120.0, 140.0] { drag(tab, (300, y), (340, y)) }
  for rates in [[5, 6, 5], [5, 7, 8]] { drag_rate(tab, rates) }
  for _ in 0..2 { tab.press_in("Drip rate", "left") }
  press_button(tab, "Plug")

  var rates = List<Text>()
  while not tab.is_disabled("Undo") {
    press_button(tab, "Undo")
    rates.push(tab.value("Drip rate"))
  }

  expect rates.join(" ") == "6 7 8 5 5 5 5 5 5 4 3 3"
}
