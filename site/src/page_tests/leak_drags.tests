// Moving a leak on the page, by the pointer and the keys.
import test_tabs { BrowserTab, css }
import ../test_helpers/page_steps {
  age, bottom_of_figures, brightest_in, creep, drag, enter, figures, go_to, has_water, hurry_past,
  is_air, look, mark_y, move_finger, one_leak_at_20_000, open_cave, open_one_leak, open_without_gpu,
  pinch, point_at, press_keys, put_finger, tap, undo_all,
}

with test_tabs

fn take_hold(tab: BrowserTab, x: F64) {
  point_at(tab, x + 0.5, mark_y)
  tab.pointer_down()
}

fn drag_by_cells(tab: BrowserTab, from: Int, to: Int) {
  take_hold(tab, F64(from))
  creep(tab, from, to, mark_y)
  tab.pointer_up()
}

// The middle of each blue patch in the roof, between two places.
fn marks_between(tab: BrowserTab, left: Int, right: Int) -> List<Int> {
  look(tab)
  var middles = List<Int>(), run = 0
  for x in left..=right {
    if has_water(tab, F64(x) + 0.5, 50, 57) {
      run += 1
    } else if run > 0 {
      middles.push(x - (replace(edit run, 0) + 1) / 2)
    }
  }

  middles
}

// In a bare chamber, only stone is this bright just under the roof.
fn has_pendant(tab: BrowserTab, x: Int) -> Bool {
  brightest_in(tab, (x - 4, 68), (x + 4, 70)) > 300
}

fn is_dripping(tab: BrowserTab, x: Int) -> Bool {
  List.filled_by(7, k => F64(x + k) - 2.5).any(near => has_water(tab, near, 84, 200))
}

test "a drag from a mark to near the floor moves its leak, which then grows only there" {
  set_time_limit(10m)
  tab = open_cave()
  open_one_leak(tab)
  drag(tab, (150, mark_y), (350, 225))
  expect marks_between(tab, 140, 360) == [350]
  expect tab.value("Drip rate") == "5" and not tab.is_disabled("Plug")

  hurry_past(tab, 20_000)
  go_to(tab, 20_000)
  point_at(tab, 30, 130)
  look(tab)
  expect figures(tab) == "249,523 / 9,412 / 29,065 / 288,000"
  expect not has_pendant(tab, 150) and has_pendant(tab, 350)
}

test "a leak that's moved in the past leaves its pendant, and a replay, Undo and Redo follow it" {
  set_time_limit(10m)
  tab = open_cave()
  open_one_leak(tab)
  hurry_past(tab, 22_000)
  go_to(tab, 21_000)
  at_21_000 = "285,246 / 6,983 / 7,771 / 300,000"
  expect figures(tab) == at_21_000

  take_hold(tab, 150)
  for x in [200, 280, 350] { point_at(tab, F64(x), 120) }
  tab.pointer_up()
  expect figures(tab) == at_21_000 and tab.texts(css(".far-end")) == ["21,000"]

  hurry_past(tab, 50_000)
  go_to(tab, 50_000)
  point_at(tab, 30, 130)
  look(tab)
  at_50_000 = "688,780 / 7,060 / 19,360 / 715,200"
  expect figures(tab) == at_50_000 and has_pendant(tab, 150) and has_pendant(tab, 350)
  expect not is_dripping(tab, 150) and is_dripping(tab, 350)

  go_to(tab, 20_000)
  expect marks_between(tab, 140, 360) == [150] and tab.is_disabled("Plug")
  expect figures(tab) == one_leak_at_20_000
  hurry_past(tab, 51_000)
  go_to(tab, 50_000)
  expect figures(tab) == at_50_000

  press_keys(tab, "z")
  expect age(tab) == 21_000 and marks_between(tab, 140, 360) == [150]
  press_keys(tab, "y")
  expect figures(tab) == at_50_000 and marks_between(tab, 140, 360) == [350]
}

test "a dragged leak waits short of a neighbor, or is carried past it" {
  set_time_limit(10m)
  tab = open_cave()
  open_one_leak(tab)
  tap(tab, 200, 150)
  tab.type("Drip rate", "2")

  take_hold(tab, 150)
  creep(tab, 150, 203, mark_y + 30)

  // The chosen leak's ring covers part of a mark that's this close.
  expect marks_between(tab, 140, 198) == [195]
  creep(tab, 203, 230, mark_y + 30)
  tab.pointer_up()
  expect marks_between(tab, 140, 240) == [200, 230] and tab.value("Drip rate") == "5"
  tap(tab, 200, 150)
  expect tab.value("Drip rate") == "2"

  press_keys(tab, "z")
  drag_by_cells(tab, 150, 198)
  for (keys, place) in [("d a", 194), ("z", 195), ("z", 150)] {
    press_keys(tab, keys)
    point_at(tab, 30, 130)
    expect marks_between(tab, 140, 198) == [place]
  }
}

test "a dragged leak stops at the wall, and a drag straight down is no change" {
  set_time_limit(10m)
  tab = open_without_gpu()
  open_one_leak(tab)
  drag_by_cells(tab, 150, 0)

  // A tap within 4 cells only chooses the leak, so one Undo is enough.
  tap(tab, 5, 150)
  press_keys(tab, "a z")
  drag(tab, (150, mark_y), (150, mark_y + 40))
  expect not tab.is_disabled("Redo") and not tab.is_disabled("Plug") and undo_all(tab) == 1
}

test "a drag in the air moves the view, a tap only chooses, and a chisel on a mark cuts rock" {
  set_time_limit(10m)
  tab = open_cave()
  tab.click("Pause")
  point_at(tab, 258, mark_y)
  press_keys(tab, "i a d")

  // Bringing the lamp into view leaves the mark at 258 shown 80 cells down, with all twice as big.
  drag(tab, (258, 200), (298, 200))
  expect tab.is_disabled("Plug")
  tap(tab, 298, 80)
  expect tab.value("Drip rate") == "6" and tab.is_disabled("Undo")

  tab.click("Chisel")
  drag(tab, (298, 80), (322, 80))
  point_at(tab, 30, 200)
  look(tab)
  expect is_air(tab, 315, 80) and undo_all(tab) == 1
  look(tab)
  expect not is_air(tab, 315, 80)
}

test "a mark that's drawn below the figures is dragged from there, as time runs" {
  set_time_limit(10m)
  tab = open_without_gpu()
  tab.press("4")
  drag(tab, (478, 60), (478, 16))
  tab.press("1")
  drag(tab, (478, 5), (490, 5))
  expect tab.is_disabled("Plug")

  drag(tab, (478, bottom_of_figures(tab) + 5), (490, 100))
  tap(tab, 494, 150)
  expect tab.value("Drip rate") == "7" and undo_all(tab) == 2
}

test "a second finger ends the move, and a pinch that starts on a mark moves no leak" {
  set_time_limit(10m)
  tab = open_without_gpu()
  open_one_leak(tab)
  pinch(tab, (170, mark_y), 20, 10)

  put_finger(tab, 150, mark_y)
  move_finger(tab, 200, 133)
  put_finger(tab, 333, 133, finger: 2)
  tab.finger_up(finger: 2)
  move_finger(tab, 267, 133)
  tab.finger_up()
  tap(tab, 204, 150)
  expect undo_all(tab) == 2
}

test "after travel or Undo, the rest of a drag moves neither the leak nor the view" {
  set_time_limit(10m)
  tab = open_without_gpu()
  open_one_leak(tab)
  pinch(tab, (150, mark_y), 20, 40)
  take_hold(tab, 150)
  point_at(tab, 200, mark_y)
  (key, shown_at, changes) = each(("b", 200.0, 2), ("z", 150.0, 1))
  press_keys(tab, key)
  point_at(tab, 100, mark_y)
  tab.pointer_up()
  tap(tab, shown_at, 150)
  expect undo_all(tab) == changes
}

test "on a phone, a finger slides a leak while the view stays still, and the hint says how" {
  set_time_limit(10m)
  tab = open_cave(window: :phone)
  press_keys(tab, "p")
  put_finger(tab, 258.5, mark_y)
  for x in [264.5, 270.5] { move_finger(tab, x, mark_y) }
  tab.finger_up()
  point_at(tab, 169, 157)
  look(tab)
  for (x, is_marked) in [(242, true), (258, false), (270, true), (282, true)] {
    expect has_water(tab, F64(x) + 0.5, 50, 57) == is_marked
  }

  expect tab.value("Drip rate") == "6"
  hint = css(
    ".hint",
    text: "Tap to open a leak overhead. Tap a blue mark to change its leak, or drag the mark to move it (keys: A and D).",
  )
  box = tab.bounding_box(hint)
  expect box.x >= 0 and box.x + box.width <= 390 and not tab.overflows_horizontally(hint)
  expect not box.overlaps(tab.bounding_box(css(".controls")))
  enter(tab, "A bare chamber")
  expect tab.is_visible("Leave this cave?")
}

test "A and D move the chosen leak with any tool in hand, and each press is a change" {
  set_time_limit(10m)
  tab = open_cave()
  open_one_leak(tab)
  press_keys(tab, "4 d d d d d d a")
  look(tab)
  expect has_water(tab, 155.5, 50, 56) and not has_water(tab, 150.5, 50, 56)
  expect tab.texts(css(".pace")) == ["This leak is quick: columns"] and undo_all(tab) == 8
}

test "typing A to find a bare chamber in the menu moves no leak" {
  set_time_limit(10m)
  tab = open_without_gpu()
  tap(tab, 258, 150)
  tab.click("New cave")
  press_keys(tab, "a")
  expect tab.is_focused("A bare chamber") and tab.is_disabled("Undo")
}
