// Strokes that alter no stone, on the page.
import test_tabs { css }
import ./test_helpers/page_steps {
  age, drag, enter, far_end, figures, go_to, hurry_past, open_without_gpu, point_at, press_keys,
  tap,
}

with test_tabs

test "strokes that touch nothing leave an undone ledge and its years to be redone" {
  set_time_limit(10m)
  tab = open_without_gpu()
  go_to(tab, 30_000)
  last_year = far_end(tab)
  tab.click("Rock")
  drag(tab, (170, 150), (200, 150))
  hurry_past(tab, 80_000)
  go_to(tab, 80_000)
  press_keys(tab, "z 4")

  tap(tab, 180, 180)
  drag(tab, (180, 180), (180, 120))
  press_keys(tab, "u 3")
  tap(tab, 250, 20)
  press_keys(tab, "u")
  expect tab.is_disabled("Undo") and far_end(tab) == last_year
  expect tab.count(css(".marks span")) == 0

  press_keys(tab, "y")
  expect age(tab) == 80_000 and figures(tab) == "13,977,119 / 121,749 / 848,332 / 14,947,200"
}

test "a tap in the air gives New cave nothing to ask, and a drag from there is one change" {
  set_time_limit(10m)
  tab = open_without_gpu()
  go_to(tab, 60_000)
  tab.click("Chisel")
  tap(tab, 180, 180)
  expect tab.is_disabled("Undo")
  enter(tab, "The Great Hall")
  expect not tab.is_visible("Leave this cave?")

  point_at(tab, 180, 150)
  tab.pointer_down()
  point_at(tab, 200, 150)
  expect tab.is_disabled("Undo")
  point_at(tab, 260, 100)
  tab.pointer_up()
  expect figures(tab) == "10,573,834 / 113,522 / 523,044 / 11,210,400"

  press_keys(tab, "z")
  expect figures(tab) == "10,627,586 / 113,522 / 469,292 / 11,210,400" and tab.is_disabled("Undo")
}
