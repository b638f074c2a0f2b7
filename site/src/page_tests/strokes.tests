// Strokes of the Ceiling, Rock and Chisel tools.
import test_tabs { wait }
import ../test_helpers/page_steps { drag, enter, figures, go_to, hurry_past, open_paused, tap }

with test_tabs

test "a ledge that's cut from its wall doesn't fall" {
  set_time_limit(10m)
  tab = open_paused()
  go_to(tab, 60_000)
  tab.click("Chisel")
  drag(tab, (504.5, 140.5), (504.5, 190.5))
  wait(300ms)
  expect figures(tab) == "10,627,586 / 113,522 / 469,292 / 11,210,400" and tab.is_enabled("Undo")

  hurry_past(tab, 70_000)
  go_to(tab, 70_000)
  expect figures(tab) == "12,304,648 / 112,293 / 660,659 / 13,077,600"
}

test "a ceiling that's drawn below row 176 is made in that row" {
  set_time_limit(10m)
  (y, expected) = each(
    (200.5, "413,485 / 5,538 / 10,577 / 429,600"),
    (176.5, "413,485 / 5,538 / 10,577 / 429,600"),
    (175.5, "413,469 / 5,554 / 10,577 / 429,600"),
  )
  tab = open_paused()
  enter(tab, "A bare chamber")
  tab.click("Ceiling")
  drag(tab, (100.5, y), (200.5, y))
  tab.click("Leak")
  tab.type("Drip rate", "5")
  tap(tab, 150.5, 210.5)
  hurry_past(tab, 30_000)
  go_to(tab, 30_000)
  expect figures(tab) == expected
}
