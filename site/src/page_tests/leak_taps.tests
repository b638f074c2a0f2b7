// Opening and choosing leaks by a tap, and the marks that show them.
import math { tau }
import random
import test_tabs { css, wait }
import ../chambers { Chamber }
import ../leak { mouth }
import ../test_helpers/page_steps {
  bottom_of_figures, drag, flick, has_water, look, mark_y, open_cave, open_without_gpu, point_at,
  press_keys, slide_finger, tap, undo_all,
}

with test_tabs

test "a tap opens a leak, which is marked in the roof until it's plugged" {
  set_time_limit(10m)
  tab = open_cave()
  expect tab.texts(css(".pace")) == ["New leaks are steady: stalactites"]
    and tab.is_disabled("Plug")

  tap(tab, 90, 150)
  tab.type("Drip rate", "9")
  point_at(tab, 300, 130)
  look(tab)
  expect tab.texts(css(".pace")) == ["This leak is pouring: mounds"]
  expect has_water(tab, 90.5, 44, 50)

  tab.click("Plug")
  look(tab)
  expect not has_water(tab, 90.5, 44, 50) and tab.is_disabled("Plug")
}

test "a leak keeps its mark when the roof is chiseled away to the top" {
  set_time_limit(10m)
  tab = open_cave()
  press_keys(tab, "p 4")
  tap(tab, 258, 3)
  point_at(tab, 300, 130)
  look(tab)
  expect has_water(tab, 258.5, 1, 9)
}

test "a leak in a high roof has its mark below the figures, and not among them" {
  set_time_limit(10m)
  tab = open_cave()
  press_keys(tab, "p 4")
  drag(tab, (478, 60), (478, 16))
  point_at(tab, 200, 130)
  look(tab)

  // The sides of a mark are clear of its crack.
  bottom = bottom_of_figures(tab).ceil().to_int() else panic("it's a number")
  for x in [403.5, 479.8] {
    expect not has_water(tab, x, 0, bottom) and has_water(tab, x, bottom, bottom + 9)
  }
}

test "choosing a leak shows its pace" {
  set_time_limit(10m)
  tab = open_without_gpu()
  tap(tab, 78, 40)
  expect tab.value("Drip rate") == "7"
}

test "on a phone, a very short slide from a mark only chooses its leak" {
  set_time_limit(10m)
  tab = open_without_gpu(window: :phone)
  press_keys(tab, "p")
  for (from, to) in [(258.5, 263.5), (258.5, 253.5), (260.5, 263.5)] {
    slide_finger(tab, (242.5, 150), (242.5, 150))
    slide_finger(tab, (from, mark_y), (to, mark_y))
    expect tab.value("Drip rate") == "6" and tab.is_disabled("Undo")
  }

  slide_finger(tab, (258.5, mark_y), (264.5, mark_y))
  slide_finger(tab, (268.5, 150), (268.5, 150))
  expect tab.value("Drip rate") == "6" and undo_all(tab) == 1
}

test "a click that's near a mark only chooses its leak, but one that's below it opens another" {
  set_time_limit(10m)
  tab = open_without_gpu(window: :desktop)
  press_keys(tab, "p")

  // The leak at 242 has a rate of 1.
  for (from, to, y, rate) in [
    (261, 263, 53, "6"),
    (242, 242, 120, "1"),
    (264, 264, 53, "6"),
    (264, 264, 120, "6"),
  ] {
    expect tab.is_disabled("Undo")
    flick(tab, (F64(from), F64(y)), (F64(to), F64(y)))
    wait(100ms)
    expect tab.value("Drip rate") == rate and not tab.is_disabled("Plug")
  }

  // Undo takes away the new leak, and leaves the one at 258 chosen.
  expect undo_all(tab) == 1 and tab.value("Drip rate") == "6"
}

test "no press within 8 cells of a mark opens a leak, and each chooses the nearest mark's" {
  set_time_limit(10m)
  tab = open_without_gpu(window: :phone)
  press_keys(tab, "p")
  hall = Chamber.great_hall.build(1)
  marks = hall.leaks.filter_map(
    leak => (F64(leak.x) + 0.5, F64((try mouth(hall.stone, leak.x)).y - 9), leak.pace)
  )

  in_view = marks.filter(mark => 240 < mark.0 < 340)
  var luck = random.new(1)
  for _ in 0..30 {
    around = in_view[luck.below(in_view.size)]
    (angle, distance) = (tau * luck.float(), 7.9 * luck.float().sqrt())
    (x, y) = (around.0 + distance * angle.cos(), around.1 + distance * angle.sin())
    nearest = marks.min_by(mark => (mark.0 - x).hypot(mark.1 - y)) else panic("there are marks")

    // A new leak would get the rate of the one at 216, which none of these has.
    slide_finger(tab, (216.5, 150), (216.5, 150))
    slide_finger(tab, (x, y), (x + 14 * luck.float() - 7, y + 6 * luck.float() - 3))
    expect tab.value("Drip rate") == "{nearest.2}" and not tab.is_disabled("Plug")

    // A slide that was long enough has moved the leak.
    if not tab.is_disabled("Undo") { press_keys(tab, "z") }
  }
}
