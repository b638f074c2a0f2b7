// Where the cave's cells are in a tab's window, for tests. It has its own numbers, and doesn't use
// framing.stet, so that it checks that.
import test_tabs { BrowserTab, css }

// The windows in which tests can aim at the cave. Each has the place (256, 160) in its middle.
pub table Window | width: Int | height: Int | pixels_per_cell: F64 {
  small          | 768        | 480         | 1.5
  desktop        | 1024       | 640         | 2
  phone          | 390        | 760         | 1.9
}

pub fn Window.of(tab: BrowserTab) -> Window {
  box = tab.bounding_box(css("canvas"))
  Window.all.first_where(
    window => (F64(window.width), F64(window.height)) == (box.width, box.height)
  ) else panic("the tab has one of these sizes")
}

// The pixel that shows a place, until the view is zoomed or dragged.
pub fn Window.pixel_at(self, x: F64, y: F64) -> (F64, F64) {
  (F64(@width) / 2 + (x - 256) * @pixels_per_cell, F64(@height) / 2 + (y - 160) * @pixels_per_cell)
}

pub fn Window.place_at(self, x: F64, y: F64) -> (F64, F64) {
  (256 + (x - F64(@width) / 2) / @pixels_per_cell, 160 + (y - F64(@height) / 2) / @pixels_per_cell)
}
