// Moving a leak on the page, by the pointer and the keys.
import test_tabs { BrowserTab, css, wait }
import ./visitor { enter, has_water, look, open_cave, open_without_gpu, tap }

with test_tabs

// A bare chamber in year 0, with a leak at 150 whose rate is 5.
fn open_one_leak(tab: BrowserTab) {
  tab.click("Pause")
  enter(tab, "A bare chamber")
  tab.type("Drip rate", "5")
  tap(tab, 150, 150)
}

fn press_keys(tab: BrowserTab, keys: Str) {
  for key in keys.words() { tab.press(key) }
  wait(300ms)
}

// How many changes there were to undo.
fn undo_all(tab: BrowserTab) -> Int {
  var count = 0
  while not tab.is_disabled("Undo") {
    press_keys(tab, "z")
    count += 1
  }

  count
}

test "A and D move the chosen leak with any tool in hand, and each press is a change" {
  set_time_limit(10m)
  tab = open_cave()
  open_one_leak(tab)
  press_keys(tab, "4 d d d d d d a")
  look(tab)
  expect has_water(tab, 155.5, 50, 56) and not has_water(tab, 150.5, 50, 56)
  expect tab.texts(css(".pace")) == ["This leak is quick: columns"] and undo_all(tab) == 8
}

test "typing A to find a bare chamber in the menu moves no leak" {
  set_time_limit(10m)
  tab = open_without_gpu()
  tap(tab, 258, 150)
  tab.click("New cave")
  press_keys(tab, "a")
  expect tab.is_focused("A bare chamber") and tab.is_disabled("Undo")
}
