// Going to another year, by the Year slider and the keys.
import test_tabs { becomes_true, css, wait }
import ../test_helpers/page_steps {
  age, column_news, enter, far_end, figures, go_to, has_water, hurry_past, look, mark_y,
  one_leak_at_20_000, one_leak_at_50_000, open_cave, open_one_leak, open_without_gpu, point_at, tap,
}

with test_tabs

test "the timeline shows the Great Hall's years in any order, and announces nothing" {
  set_time_limit(10m)
  tab = open_without_gpu()
  hurry_past(tab, 120_000)
  (left, last_year) = (figures(tab), far_end(tab))
  expect not tab.is_visible("In the past") and tab.value("Year") == tab.attribute("Year", "max")

  for (year, plaque, expected) in [
    (0, "0 years", "0 / 0 / 0 / 0"),
    (100_000, "100,000 years · 2 columns", "17,275,838 / 134,759 / 1,263,803 / 18,674,400"),
    (60_000, "60,000 years", "10,627,586 / 113,522 / 469,292 / 11,210,400"),
    (99_000, "99,000 years · 1 column", "17,122,514 / 115,465 / 1,232,421 / 18,470,400"),
    (120_000, "120,000 years · 4 columns", "20,290,182 / 145,610 / 1,963,408 / 22,399,200"),
  ] {
    go_to(tab, year)
    expect tab.texts(css(".age")) == [plaque] and figures(tab) == expected
    expect tab.is_visible("In the past") and tab.count(css(".toast")) == 0
  }

  tab.press_in("Year", "end")
  wait(400ms)
  expect figures(tab) == left and far_end(tab) == last_year and not tab.is_visible("In the past")

  // A replay does announce things.
  go_to(tab, 99_000)
  tab.click("Watch")
  expect becomes_true(3s, () => tab.is_visible(column_news))
  expect becomes_true(10s, () => tab.is_visible("The cave is 100,000 years old."))

  enter(tab, "A bare chamber")
  expect age(tab) < 1_000 and tab.attribute("Year", "max") == "1000"
}

test "B and N pause and go a step" {
  set_time_limit(10m)
  tab = open_without_gpu()
  var ages = List<Int>()
  for key in ["b", "b", "b", "n"] {
    tab.press(key)
    wait(400ms)
    ages.push(age(tab))
  }

  expect ages == [60_000, 59_000, 58_000, 59_000] and tab.value("Year") == "59000"
  expect tab.texts(css("[aria-pressed=true]")) == ["Leak", "Pause"]
}

test "a leak from a later year has no mark and isn't chosen, and looking round loses nothing" {
  set_time_limit(10m)
  tab = open_cave()
  open_one_leak(tab)
  hurry_past(tab, 60_000)
  go_to(tab, 50_000)
  expect figures(tab) == one_leak_at_50_000
  tap(tab, 300, 150)
  expect not tab.is_disabled("Plug") and tab.count(css(".marks span")) == 2

  go_to(tab, 20_000)
  point_at(tab, 30, 130)
  look(tab)
  expect not has_water(tab, 300.5, 50, 56) and has_water(tab, 150.5, 50, 56)
  expect tab.is_disabled("Plug") and figures(tab) == one_leak_at_20_000

  tab.type("Drip rate", "9")
  wait(200ms)
  expect tab.texts(css(".pace")) == ["New leaks are pouring: mounds"]
  tap(tab, 150, mark_y)
  expect tab.value("Drip rate") == "5" and far_end(tab) == "50,000"

  go_to(tab, 50_000)
  look(tab)
  expect has_water(tab, 300.5, 50, 56)
}
