// What becomes of a press on the cave that's interrupted, or has a jump in the middle.
import test_tabs { css, wait }
import ../test_helpers/page_steps {
  figures, go_to, move_finger, open_one_leak, open_paused, point_at, press_keys, put_finger, tap,
  undo_all,
}

with test_tabs

test "a touch that's interrupted is no tap, and a stroke stops where it had got to" {
  set_time_limit(10m)
  tab = open_paused()
  go_to(tab, 60_000)
  for (x, y) in [(180.5, 150.5), (258.5, 53.5)] {
    put_finger(tab, x, y)
    tab.cancel_touch()
    wait(300ms)
    expect tab.is_disabled("Plug") and tab.is_disabled("Undo")
  }

  tab.click("Chisel")
  put_finger(tab, 230.5, 90.5)
  move_finger(tab, 250.5, 90.5)
  tab.cancel_touch()
  wait(300ms)
  cut = "10,526,331 / 113,522 / 570,547 / 11,210,400"
  expect figures(tab) == cut
  point_at(tab, 290.5, 90.5)
  expect figures(tab) == cut

  press_keys(tab, "z")
  expect figures(tab) == "10,627,586 / 113,522 / 469,292 / 11,210,400" and tab.is_disabled("Undo")
}

test "a jump ends a tap on a mark, but one elsewhere counts from when it comes up" {
  set_time_limit(10m)
  tab = open_paused()
  for (y, chooses) in [(53.5, false), (150.5, true)] {
    point_at(tab, 258.5, y)
    tab.pointer_down()
    press_keys(tab, "b")
    tab.pointer_up()
    wait(100ms)
    expect tab.is_enabled("Plug") == chooses
  }
}

test "after a jump, the rest of a stroke cuts nothing and moves the view" {
  set_time_limit(10m)
  tab = open_paused()
  point_at(tab, 256, 160)
  press_keys(tab, "i 4")
  tab.pointer_down()
  press_keys(tab, "b")
  point_at(tab, 356, 160)
  tab.pointer_up()

  // The leak at 258 has a rate of 6. The zoom showed it at 260, and the drag takes it to 360.
  press_keys(tab, "1")
  tap(tab, 360, 150)
  expect tab.value("Drip rate") == "6" and tab.is_disabled("Undo")
}

test "once a drag has altered stone, its idle moves mark the timeline but cost no Undo" {
  set_time_limit(10m)
  tab = open_paused()
  open_one_leak(tab)
  press_keys(tab, "4")
  point_at(tab, 300, 60)
  tab.pointer_down()
  point_at(tab, 300, 150)
  expect tab.count(css(".marks span")) == 1

  for keys in ["h", "p"] { press_keys(tab, keys) }
  point_at(tab, 320, 150)
  tab.pointer_up()
  expect tab.count(css(".marks span")) == 2 and undo_all(tab) == 2
}
