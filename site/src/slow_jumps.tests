// What the visitor does while the page says that it's working.
import test_tabs { BrowserTab, becomes_true, wait }
import ./visitor { age, enter, far_end, go_to, hurry_past, open_without_gpu, touch }

with test_tabs

// How far down the marks are in a bare chamber's roof.
const mark_y = 53.0

fn wait_for_jump(tab: BrowserTab) {
  expect becomes_true(60s, () => not tab.is_visible("Working…"))
  wait(300ms)
}

test "S and F step the rate of a leak that was tapped during a jump" {
  set_time_limit(10m)
  tab = open_without_gpu()
  tab.click("Pause")
  enter(tab, "A bare chamber")
  tab.type("Drip rate", "9")
  for x in 3..=508 by 5 { touch(tab, F64(x) + 0.5, 150) }
  touch(tab, 53.5, mark_y)
  tab.type("Drip rate", "2")
  hurry_past(tab, 20_000)

  for (key, rate, last_year) in [("f", "9", far_end(tab)), ("s", "8", "19,000")] {
    go_to(tab, 0)
    tab.type("Year", "19000")
    touch(tab, 203.5, mark_y)
    expect tab.is_visible("Working…")
    tab.press(key)
    wait_for_jump(tab)
    expect tab.value("Drip rate") == rate and not tab.is_disabled("Plug")
    expect age(tab) == 19_000 and far_end(tab) == last_year

    touch(tab, 53.5, mark_y)
    expect tab.value("Drip rate") == "2"
  }
}
