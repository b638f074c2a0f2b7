// What the visitor does while the page says that it's working.
import random
import test_tabs { BrowserTab, becomes_true, wait }
import ./visitor {
  age, enter, far_end, figures, go_to, hurry_past, open_without_gpu, press_keys, touch,
}

with test_tabs

// How far down the marks are in a bare chamber's roof.
const mark_y = 53.0

fn wait_for_jump(tab: BrowserTab) {
  expect becomes_true(60s, () => not tab.is_visible("Working…"))
  wait(300ms)
}

test "S and F step the rate of a leak that was tapped during a jump" {
  set_time_limit(10m)
  tab = open_without_gpu()
  tab.click("Pause")
  enter(tab, "A bare chamber")
  tab.type("Drip rate", "9")
  for x in 3..=508 by 5 { touch(tab, F64(x) + 0.5, 150) }
  touch(tab, 53.5, mark_y)
  tab.type("Drip rate", "2")
  hurry_past(tab, 20_000)

  for (key, rate, last_year) in [("f", "9", far_end(tab)), ("s", "8", "19,000")] {
    go_to(tab, 0)
    tab.type("Year", "19000")
    touch(tab, 203.5, mark_y)
    expect tab.is_visible("Working…")
    tab.press(key)
    wait_for_jump(tab)
    expect tab.value("Drip rate") == rate and not tab.is_disabled("Plug")
    expect age(tab) == 19_000 and far_end(tab) == last_year

    touch(tab, 53.5, mark_y)
    expect tab.value("Drip rate") == "2"
  }
}

const letters = ["u", "u", "u", "u", "s", "f", "a", "x"]
const last_keys = ["u", "s", "f", "left", "right", "home", "end"]

// What the page shows after each of some slow jumps, and the keys that follow it.
fn screens(seed: Int, is_patient: Bool) -> List<Text> {
  tab = open_without_gpu()
  press_keys(tab, "p left")
  enter(tab, "A bare chamber")
  press_keys(tab, "f ".repeat(6) + "left ".repeat(24))
  for _ in 0..70 { press_keys(tab, "u right") }

  // Here there's room for new leaks, between some that have different rates.
  for steps in ["s s s s s s", "f f f f", "s s s"] { press_keys(tab, "right u {steps} right") }

  hurry_past(tab, 3_000)
  var luck = random.new(seed), shown = List<Text>()
  for _ in 0..14 {
    go_to(tab, 0)
    way = if luck.chance(0.6) { "left" } else { "right" }
    for _ in 0..luck.below(3) { tab.press_in("Pause", way) }
    tab.type("Year", "3000")
    if is_patient { wait_for_jump(tab) }
    for _ in 0..2 { tab.press(letters[luck.below(letters.size)]) }
    expect tab.is_visible("Working…") != is_patient
    tab.press_in("Drip rate", last_keys[luck.below(last_keys.size)])
    wait_for_jump(tab)
    shown.push(tab.screen())
  }

  // The figures then tell any leak's rate, and not only the chosen one's.
  hurry_past(tab, 4_000)
  go_to(tab, 4_000)
  shown.push(figures(tab))
  tab.close()
  shown
}

test "any keys that are pressed during a jump do what they would have done after it" {
  set_time_limit(10m)
  seed = each(0..2)
  hasty = screens(seed, false)
  for k, shown in screens(seed, true) { expect hasty[k] == shown }
}
