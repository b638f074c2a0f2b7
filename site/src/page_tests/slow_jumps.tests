// What the visitor does while the page says that it's working.
import random
import test_tabs { BrowserTab, becomes_true, css, wait }
import ../test_helpers/page_steps {
  age, enter, far_end, figures, flick, go_to, hurry_past, mark_y, open_paused, open_without_gpu,
  press_keys, touch,
}

with test_tabs

fn wait_for_jump(tab: BrowserTab) {
  expect becomes_true(60s, () => not tab.is_visible("Working…"))
  wait(300ms)
}

// A bare chamber whose leaks are so many and so fast that a jump is slow.
fn flood(tab: BrowserTab, last_leak: Int) {
  enter(tab, "A bare chamber")
  tab.type("Drip rate", "9")
  for x in 3..=last_leak by 5 { touch(tab, F64(x) + 0.5, 150) }
}

test "a long jump says that it's working, and a change waits for it while the controls answer" {
  set_time_limit(10m)
  tab = open_without_gpu()
  tab.click("Pause")
  enter(tab, "A bare chamber")
  for _ in 0..6 { tab.press("f") }
  for _ in 0..55 {
    for key in ["u", "right"] { tab.press(key) }
  }

  hurry_past(tab, 5_000)
  tab.type("Year", "3000")
  expect tab.is_visible("Working…") and age(tab) > 5_000
  tab.press("3")
  expect tab.texts(css("[aria-pressed=true]")) == ["Rock", "Pause"] and tab.is_visible("Working…")
  tab.press("u")

  expect becomes_true(10s, () => not tab.is_visible("Working…"))
  wait(200ms)
  expect age(tab) == 3_000 and far_end(tab) == "3,000"
}

test "S and F step the rate of a leak that was tapped during a jump" {
  set_time_limit(10m)
  tab = open_without_gpu()
  tab.click("Pause")
  flood(tab, 508)
  touch(tab, 53.5, mark_y)
  tab.type("Drip rate", "2")
  hurry_past(tab, 20_000)

  for (key, rate, last_year) in [("f", "9", far_end(tab)), ("s", "8", "19,000")] {
    go_to(tab, 0)
    tab.type("Year", "19000")
    touch(tab, 203.5, mark_y)
    expect tab.is_visible("Working…")
    tab.press(key)
    wait_for_jump(tab)
    expect tab.value("Drip rate") == rate and not tab.is_disabled("Plug")
    expect age(tab) == 19_000 and far_end(tab) == last_year

    touch(tab, 53.5, mark_y)
    expect tab.value("Drip rate") == "2"
  }
}

test "a click on a mark does nothing if the jump reaches a year that hasn't got that leak" {
  set_time_limit(10m)
  tab = open_paused()
  flood(tab, 398)
  hurry_past(tab, 20_000)
  go_to(tab, 20_000)
  touch(tab, 450.5, 150)
  tab.type("Drip rate", "2")
  touch(tab, 203.5, 150)

  tab.type("Year", "19000")
  flick(tab, (450.5, mark_y + 0.5), (450.5, mark_y + 0.5))
  expect tab.is_visible("Working…")
  wait_for_jump(tab)
  expect tab.value("Drip rate") == "9" and tab.is_enabled("Plug") and far_end(tab) == "20,000"
  expect figures(tab) == "68,210,532 / 3,310,029 / 4,511,439 / 76,032,000"

  // The chosen leak is the one at 203, since plugging it makes room there for a slower one.
  press_keys(tab, "x s")
  touch(tab, 203.5, 150)
  expect tab.value("Drip rate") == "8"
}

test "a click that's waiting for a jump doesn't reach a new cave" {
  set_time_limit(10m)
  tab = open_paused()
  flood(tab, 398)
  hurry_past(tab, 20_000)
  go_to(tab, 0)
  tab.type("Year", "19000")
  flick(tab, (450.5, 150.5), (450.5, 150.5))
  enter(tab, "A bare chamber")
  expect tab.is_visible("Working…")
  tab.click("Leave")
  wait(300ms)
  expect age(tab) == 0 and ["Plug", "Undo", "Redo"].all(button => tab.is_disabled(button))

  tab.click("Watch")
  expect becomes_true(5s, () => age(tab) >= 1_000)
  expect figures(tab) == "0 / 0 / 0 / 0"
}

const letters = ["u", "u", "u", "u", "s", "f", "a", "x"]
const last_keys = ["u", "s", "f", "left", "right", "home", "end"]

// What the page shows after each of some slow jumps, and the keys that follow it.
fn screens(seed: Int, is_patient: Bool) -> List<Text> {
  tab = open_without_gpu()
  press_keys(tab, "p left")
  enter(tab, "A bare chamber")
  press_keys(tab, "f ".repeat(6) + "left ".repeat(24))
  for _ in 0..70 { press_keys(tab, "u right") }

  // Here there's room for new leaks, between some that have different rates.
  for steps in ["s s s s s s", "f f f f", "s s s"] { press_keys(tab, "right u {steps} right") }

  hurry_past(tab, 3_000)
  var luck = random.new(seed), shown = List<Text>()
  for _ in 0..14 {
    go_to(tab, 0)
    way = if luck.chance(0.6) { "left" } else { "right" }
    for _ in 0..luck.below(3) { tab.press_in("Pause", way) }
    tab.type("Year", "3000")
    if is_patient { wait_for_jump(tab) }
    for _ in 0..2 { tab.press(letters[luck.below(letters.size)]) }
    expect tab.is_visible("Working…") != is_patient
    tab.press_in("Drip rate", last_keys[luck.below(last_keys.size)])
    wait_for_jump(tab)
    shown.push(tab.screen())
  }

  // The figures then tell any leak's rate, and not only the chosen one's.
  hurry_past(tab, 4_000)
  go_to(tab, 4_000)
  shown.push(figures(tab))
  tab.close()
  shown
}

test "any keys that are pressed during a jump do what they would have done after it" {
  set_time_limit(10m)
  seed = each(0..2)
  hasty = screens(seed, false)
  for k, shown in screens(seed, true) { expect hasty[k] == shown }
}
