// New cave: the chambers that it offers, what it keeps, and when it asks first.
import test_tabs { css, wait }
import ../test_helpers/page_steps {
  enter, figures, go_to, hurry_past, open_paused, open_without_gpu, press_keys, tap,
}

with test_tabs

test "the Terraces are 40,000 years old, and have their own past and future" {
  set_time_limit(10m)
  tab = open_paused()
  enter(tab, "The Terraces")
  expect tab.texts(css(".age")) == ["40,000 years"]
  expect figures(tab) == "6,810,837 / 108,757 / 582,806 / 7,502,400"

  hurry_past(tab, 100_000)
  go_to(tab, 100_000)
  expect tab.texts(css(".age")) == ["100,000 years · 2 columns"]
  expect figures(tab) == "16,134,886 / 143,190 / 2,456,324 / 18,734,400"
  go_to(tab, 20_000)
  expect figures(tab) == "3,181,703 / 110,862 / 468,235 / 3,760,800"
}

test "a new cave keeps the tool, the speed and the rate, but not the chosen leak" {
  set_time_limit(10m)
  tab = open_paused()
  tap(tab, 76.5, 120.5)
  expect tab.value("Drip rate") == "7" and not tab.is_disabled("Plug")
  tab.click("Chisel")
  enter(tab, "A bare chamber")
  expect not tab.is_visible("Leave this cave?") and tab.is_disabled("Plug")
  expect tab.texts(css("[aria-pressed=true]")) == ["Chisel", "Pause"]
  expect tab.value("Drip rate") == "7"
  expect tab.texts(css(".pace")) == ["New leaks are quick: columns"]

  tab.click("Leak")
  tap(tab, 150.5, 150.5)
  hurry_past(tab, 20_000)
  go_to(tab, 20_000)
  expect figures(tab) == "474,910 / 16,405 / 55,885 / 547,200"
}

test "a new cave replaces one that's been worked on only if the visitor agrees" {
  set_time_limit(10m)
  tab = open_without_gpu()
  press_keys(tab, "p u")
  before = figures(tab)

  enter(tab, "A bare chamber")
  expect figures(tab) == before
  tab.click("Stay")
  wait(300ms)
  expect figures(tab) == before

  enter(tab, "A bare chamber")
  tab.click("Leave")
  wait(300ms)
  expect tab.texts(css(".age")) == ["0 years"]

  // There's nothing to lose in the new one yet.
  tab.reload()
  expect tab.browser_messages() == []
}

test "after any kind of work, both ways out of the cave ask first" {
  set_time_limit(10m)
  tab = open_without_gpu()

  // The lamp goes to the leak at 142, to slow it, plug it, open another, or use each tool. The
  // chisel has to go up to the roof to find any stone.
  work = each("u s", "u x", "left left u", "2 u", "3 u", "4 up up up up up up up up up up u")
  press_keys(tab, "left left left left {work}")

  enter(tab, "A bare chamber")
  expect tab.is_visible("Leave this cave?")
  tab.reload()
  expect tab.browser_messages() == ["Leave site?"]
}
