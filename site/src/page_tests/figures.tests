// The age and the four figures on the plaque.
import test_tabs { css, wait }
import ../test_helpers/page_steps { drag, enter, figures, open_without_gpu, tap }

with test_tabs

test "the plaque follows one drop's mineral into the stone and down the drain" {
  set_time_limit(10m)
  tab = open_without_gpu()
  expect tab.is_visible("Drip by Drip")
  expect tab.texts(css("dt")) == ["In stone", "In drops", "Drained", "All mineral"]

  tab.click("Pause")
  enter(tab, "A bare chamber")
  expect tab.texts(css(".age")) == ["0 years"] and figures(tab) == "0 / 0 / 0 / 0"

  tab.click("Ceiling")
  drag(tab, (230, 100), (280, 100))
  tab.click("Leak")
  tap(tab, 256, 150)
  tab.click("Watch")
  wait(400ms)
  tab.click("Pause")
  tab.click("Plug")
  wait(400ms)

  // The drop appears in the first of those 24 ticks, sheds 1 unit in the next, and then 20 in each
  // of the 45 for which it hangs.
  expect figures(tab) == "441 / 1,959 / 0 / 2,400"

  tab.click("Watch")
  wait(3s)
  expect figures(tab) == "901 / 0 / 1,499 / 2,400"
}
