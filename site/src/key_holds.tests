// Holding a key down, and what Undo makes of that.
import test_tabs { BrowserTab, wait }
import ./visitor {
  age, far_end, figures, go_to, has_water, hurry_past, look, open_cave, open_one_leak,
  open_without_gpu, point_at, press_keys,
}

with test_tabs

fn hold(tab: BrowserTab, key: Str, repeats: Int) {
  tab.key_down(key)
  for _ in 0..repeats {
    wait(33ms)
    tab.key_repeat(key)
  }

  tab.key_up(key)
  wait(300ms)
}

// Whether the mark of a leak whose rate is 5 has its middle in this column.
fn is_marked_at(tab: BrowserTab, x: F64) -> Bool {
  look(tab)
  has_water(tab, x - 0.9, 50, 56) and has_water(tab, x + 1.9, 50, 56)
}

test "one Undo takes back a long hold of D or F, and brings back the later years" {
  set_time_limit(10m)
  tab = open_cave()
  open_one_leak(tab)
  hurry_past(tab, 60_000)
  go_to(tab, 21_000)
  hold(tab, "d", 59)
  expect is_marked_at(tab, 210)

  press_keys(tab, "z")
  expect is_marked_at(tab, 150)
  go_to(tab, 60_000)
  expect figures(tab) == "842,183 / 9,246 / 7,771 / 859,200"
  press_keys(tab, "y")
  expect age(tab) == 21_000 and is_marked_at(tab, 210)

  press_keys(tab, "d d z")
  expect is_marked_at(tab, 211) and not is_marked_at(tab, 210)
  press_keys(tab, "z")
  expect is_marked_at(tab, 210)

  hold(tab, "f", 20)
  expect tab.value("Drip rate") == "9"
  press_keys(tab, "z")
  expect tab.value("Drip rate") == "5"
}

test "one Undo takes back a long hold of U with the chisel" {
  set_time_limit(10m)
  tab = open_without_gpu()
  hurry_past(tab, 80_000)
  last_year = far_end(tab)
  go_to(tab, 60_000)
  tab.click("Chisel")
  point_at(tab, 55, 80)
  hold(tab, "u", 59)
  expect figures(tab) == "10,504,083 / 113,522 / 592,795 / 11,210,400"

  press_keys(tab, "z")
  expect figures(tab) == "10,627,586 / 113,522 / 469,292 / 11,210,400"
  expect far_end(tab) == last_year and tab.is_disabled("Undo")
}
