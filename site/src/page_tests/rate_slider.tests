// The Drip rate slider, by the pointer and by the keys.
import test_tabs
import ../test_helpers/page_steps { open_one_leak, open_paused, press_keys }

with test_tabs

test "each key on the rate slider is a change, unless it leaves the rate as it was" {
  set_time_limit(10m)
  tab = open_paused()
  open_one_leak(tab)
  tab.focus("Drip rate")
  var rates = List<Text>()
  for key in "end end pagedown home down up z z z z".words() {
    press_keys(tab, key)
    rates.push(tab.value("Drip rate"))
  }

  expect rates.join(" ") == "9 9 8 1 1 2 1 8 9 5" and not tab.is_disabled("Plug")
}
