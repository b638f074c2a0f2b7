// Strokes of the Ceiling, Rock and Chisel tools.
import test_tabs { css, wait }
import ../test_helpers/page_steps {
  age, drag, enter, far_end, figures, go_to, hurry_past, is_air, look, open_cave, open_paused,
  open_without_gpu, point_at, press_keys, tap,
}

with test_tabs

test "a ledge that's cut from its wall doesn't fall" {
  set_time_limit(10m)
  tab = open_paused()
  go_to(tab, 60_000)
  tab.click("Chisel")
  drag(tab, (504.5, 140.5), (504.5, 190.5))
  wait(300ms)
  expect figures(tab) == "10,627,586 / 113,522 / 469,292 / 11,210,400" and tab.is_enabled("Undo")

  hurry_past(tab, 70_000)
  go_to(tab, 70_000)
  expect figures(tab) == "12,304,648 / 112,293 / 660,659 / 13,077,600"
}

test "a ceiling that's drawn below row 176 is made in that row" {
  set_time_limit(10m)
  (y, expected) = each(
    (200.5, "413,485 / 5,538 / 10,577 / 429,600"),
    (176.5, "413,485 / 5,538 / 10,577 / 429,600"),
    (175.5, "413,469 / 5,554 / 10,577 / 429,600"),
  )
  tab = open_paused()
  enter(tab, "A bare chamber")
  tab.click("Ceiling")
  drag(tab, (100.5, y), (200.5, y))
  tab.click("Leak")
  tab.type("Drip rate", "5")
  tap(tab, 150.5, 210.5)
  hurry_past(tab, 30_000)
  go_to(tab, 30_000)
  expect figures(tab) == expected
}

test "a drag draws a ceiling, builds a ledge or cuts a stalagmite down" {
  set_time_limit(10m)
  tab = open_cave()
  tab.click("Ceiling")
  expect tab.is_visible("Drag to draw a new ceiling. A leak on a slope grows a curtain.")
  drag(tab, (380, 150), (430, 150))
  tab.click("Rock")
  drag(tab, (300, 180), (340, 180))
  tab.click("Chisel")
  drag(tab, (235, 205), (280, 205))
  point_at(tab, 30, 130)
  wait(1s)
  look(tab)
  expect not is_air(tab, 400, 130) and is_air(tab, 400, 170)
  expect not is_air(tab, 315, 177) and is_air(tab, 315, 160)
  expect is_air(tab, 254, 186) and not is_air(tab, 258, 218)
}

test "strokes that touch nothing leave an undone ledge and its years to be redone" {
  set_time_limit(10m)
  tab = open_without_gpu()
  go_to(tab, 30_000)
  last_year = far_end(tab)
  tab.click("Rock")
  drag(tab, (170, 150), (200, 150))
  hurry_past(tab, 80_000)
  go_to(tab, 80_000)
  press_keys(tab, "z 4")

  tap(tab, 180, 180)
  drag(tab, (180, 180), (180, 120))
  press_keys(tab, "u 3")
  tap(tab, 250, 20)
  press_keys(tab, "u")
  expect tab.is_disabled("Undo") and far_end(tab) == last_year
  expect tab.count(css(".marks span")) == 0

  press_keys(tab, "y")
  expect age(tab) == 80_000 and figures(tab) == "13,977,119 / 121,749 / 848,332 / 14,947,200"
}

test "a tap in the air gives New cave nothing to ask, and a drag from there is one change" {
  set_time_limit(10m)
  tab = open_without_gpu()
  go_to(tab, 60_000)
  tab.click("Chisel")
  tap(tab, 180, 180)
  expect tab.is_disabled("Undo")
  enter(tab, "The Great Hall")
  expect not tab.is_visible("Leave this cave?")

  point_at(tab, 180, 150)
  tab.pointer_down()
  point_at(tab, 200, 150)
  expect tab.is_disabled("Undo")
  point_at(tab, 260, 100)
  tab.pointer_up()
  expect figures(tab) == "10,573,834 / 113,522 / 523,044 / 11,210,400"

  press_keys(tab, "z")
  expect figures(tab) == "10,627,586 / 113,522 / 469,292 / 11,210,400" and tab.is_disabled("Undo")
}
