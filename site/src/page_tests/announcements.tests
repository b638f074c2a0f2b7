// What is announced, when and where.
import test_tabs { becomes_true, css, wait }
import ../test_helpers/page_steps {
  column_news, drag, enter, go_to, hurry_past, open_without_gpu, press_keys,
}

with test_tabs

test "hurrying closes columns and passes a hundred thousand years" {
  set_time_limit(10m)
  tab = open_without_gpu()
  tab.click("Pause")
  enter(tab, "The Great Hall")
  expect tab.texts(css(".age")) == ["60,000 years"]

  tab.click("Hurry")
  expect becomes_true(7s, () => tab.is_visible(column_news))
  expect tab.has_text(css(".age"), "years · 1 column")

  // The age waits for up to 5 seconds behind the second column.
  expect becomes_true(9s + 5s, () => tab.is_visible("The cave is 100,000 years old."))
}

test "a column is announced only if water closed it" {
  set_time_limit(10m)
  tab = open_without_gpu()
  tab.click("Pause")

  // Each tool adds one: by roofing a stalagmite over, splitting it, and propping up a straw.
  var were_announced = List<Bool>()
  strokes = [
    ("Ceiling", (45.0, 176.0), (80.0, 176.0)),
    ("Chisel", (61.5, 176.0), (61.5, 238.0)),
    ("Rock", (236.0, 110.0), (242.0, 110.0)),
  ]
  for k, (tool, from, to) in strokes {
    tab.click(tool)
    drag(tab, from, to)
    wait(300ms)
    expect tab.has_text(css(".age"), "· {k + 1} column")
    were_announced.push(tab.is_visible(column_news))
  }

  expect were_announced == [false, false, false]
  tab.click("Hurry")
  expect becomes_true(7s, () => tab.is_visible(column_news))
}

test "a replayed stroke that adds a column isn't announced" {
  set_time_limit(10m)
  tab = open_without_gpu()
  press_keys(tab, "p 2")
  drag(tab, (45, 176), (80, 176))
  go_to(tab, 60_000)
  expect tab.texts(css(".age")) == ["60,000 years"]

  tab.click("Watch")
  wait(1500ms)
  expect tab.has_text(css(".age"), "1 column") and not tab.is_visible(column_news)
}

test "the new column and the age are announced in turn, clear of the hint and the controls" {
  set_time_limit(10m)
  tab = open_without_gpu()
  (width, height) = each((1024, 640), (390, 760))
  tab.resize(width, height)
  expect tab.bounding_box(css("canvas")).width == F64(width)
  hurry_past(tab, 99_000)
  go_to(tab, 99_000)

  tab.click("Watch")
  var shown = List<Text>()
  for _ in 0..15 {
    wait(1s)
    toasts = tab.texts(css(".toast > span[id]"))
    expect toasts.size <= 1
    text = toasts.first() else continue
    shown.push(text)
    for other in ["footer", ".plaque dl"] {
      expect not tab.bounding_box(css(".toast")).overlaps(tab.bounding_box(css(other)))
    }
  }

  expect shown.count(text => text == column_news) >= 3
  expect shown.count(text => text == "The cave is 100,000 years old.") >= 3
  expect tab.count(css(".toast")) == 0
}
