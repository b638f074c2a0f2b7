import test_tabs { BrowserTab, css, open_blank_tab, open_tab, wait }

with test_tabs

// The window has this many pixels for each of the cave's cells.
const scale = 2.0

fn open_cave() -> BrowserTab {
  tab = open_blank_tab()
  tab.add_gpu()
  tab.resize(1024, 640)
  tab.visit("/")
  wait(50ms)
  tab
}

fn brightness(tab: BrowserTab, x: F64, y: F64) -> Int {
  color = tab.color_at(css("canvas"), x * scale, y * scale)
  Int(color.r) + color.g + color.b
}

test "a stalagmite stands out from the air beside it" {
  tab = open_cave()
  expect brightness(tab, 92, 205) > brightness(tab, 130, 205) + 100
}

test "a browser without a GPU is told why there's no picture" {
  tab = open_tab("/")
  wait(50ms)
  expect tab.is_visible("This page needs WebGPU.")
}
