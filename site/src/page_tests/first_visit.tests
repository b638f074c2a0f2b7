// The first visit that README.md describes.
import test_tabs { becomes_true }
import ../test_helpers/page_steps { age, enter, figures, hold, open_paused, press_keys }

with test_tabs

test "the first visit leads from a bare chamber to the figures in README.md" {
  set_time_limit(10m)
  tab = open_paused()
  enter(tab, "A bare chamber")
  expect age(tab) == 0 and figures(tab) == "0 / 0 / 0 / 0"

  hold(tab, "left", 90)
  press_keys(tab, "right ".repeat(10) + "f f u h")
  expect becomes_true(10s, () => age(tab) > 22_000)
  while age(tab) > 20_000 { press_keys(tab, "b") }
  expect age(tab) == 20_000 and figures(tab) == "271,082 / 8,789 / 8,129 / 288,000"
}
