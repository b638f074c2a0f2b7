// The Drip rate slider, by the pointer and by the keys.
import test_tabs { wait }
import ../test_helpers/page_steps {
  age, drag_rate, hurry_past, open_one_leak, open_paused, open_without_gpu, point_at, point_at_rate,
  press_keys, undo_all,
}

with test_tabs

test "each key on the rate slider is a change, unless it leaves the rate as it was" {
  set_time_limit(10m)
  tab = open_paused()
  open_one_leak(tab)
  tab.focus("Drip rate")
  var rates = List<Text>()
  for key in "end end pagedown home down up z z z z".words() {
    press_keys(tab, key)
    rates.push(tab.value("Drip rate"))
  }

  expect rates.join(" ") == "9 9 8 1 1 2 1 8 9 5" and not tab.is_disabled("Plug")
}

test "the arrow keys still move the slider" {
  set_time_limit(10m)
  tab = open_without_gpu()
  point_at(tab, 100, 100)
  tab.press_in("Drip rate", "right")
  expect tab.value("Drip rate") == "4"
}

test "a key on the rate slider doesn't join an earlier drag of it" {
  set_time_limit(10m)
  tab = open_without_gpu()
  open_one_leak(tab)
  drag_rate(tab, [5, 6, 5])
  hurry_past(tab, 2_000)
  year = age(tab)
  tab.focus("Drip rate")
  press_keys(tab, "right z")
  expect age(tab) == year and tab.value("Drip rate") == "5"
}

test "after Undo, the rest of a drag of the rate changes nothing" {
  set_time_limit(10m)
  tab = open_without_gpu()
  open_one_leak(tab)
  point_at_rate(tab, 7)
  tab.pointer_down()
  press_keys(tab, "z")
  point_at_rate(tab, 9)
  tab.pointer_up()
  wait(100ms)
  expect tab.value("Drip rate") == "5" and not tab.is_disabled("Redo")

  drag_rate(tab, [5, 9])
  expect tab.value("Drip rate") == "9" and undo_all(tab) == 2
}
