// Steps for tests of the page. Places are in the cave's cells, where those are shown until the view
// is zoomed or dragged.
import test_tabs { BrowserTab, TestColor, css, open_blank_tab, wait }
import ./window { Window }

pub const column_news = "A column has closed. Water runs down its side now."

// How far down the marks are in a bare chamber's roof, and at 258 in the Great Hall's.
pub const mark_y = 53.0

// For tests that only read the page's text.
pub fn open_without_gpu(window: Window = :small) -> BrowserTab {
  visit_page(open_blank_tab(), window)
}

// The Great Hall as a visitor at a desk has it, just after they've paused.
pub fn open_paused() -> BrowserTab {
  tab = open_without_gpu(window: :desktop)
  tab.click("Pause")
  tab
}

// A test's GPU is slow, so nothing is drawn except by `look`.
pub fn open_cave(window: Window = :small, pixel_ratio: F64 = 1) -> BrowserTab {
  tab = open_blank_tab()
  tab.add_gpu()
  tab.set_gpu_drawing(false)
  visit_page(tab, window, pixel_ratio: pixel_ratio)
}

fn visit_page(take tab: BrowserTab, window: Window, pixel_ratio: F64 = 1) -> BrowserTab {
  tab.resize(window.width, window.height, pixel_ratio: pixel_ratio)
  tab.set_frame_rate(10)
  tab.visit("/")
  wait(300ms)
  tab
}

pub fn enter(tab: BrowserTab, chamber: Str) {
  tab.click("New cave")
  tab.click(chamber)
  wait(300ms)
}

pub fn figures(tab: BrowserTab) -> Text { tab.texts(css("dd")).join(" / ") }

// The age on the plaque, which is rounded down to a century.
pub fn age(tab: BrowserTab) -> Int {
  (years, _) = tab.texts(css(".age"))[0].cut(' ')
  years.replace(",", "").to_int() else panic("the age starts with a number")
}

pub fn hurry_past(tab: BrowserTab, year: Int) {
  tab.click("Hurry")
  while age(tab) <= year { wait(200ms) }
  tab.click("Pause")
  wait(300ms)
}

pub fn go_to(tab: BrowserTab, year: Int) {
  tab.type("Year", "{year}")
  wait(400ms)
  expect age(tab) == year
}

// The figures that `open_one_leak` leads to.
pub const one_leak_at_20_000 = "270,964 / 9,265 / 7,771 / 288,000"
pub const one_leak_at_50_000 = "699,566 / 7,863 / 7,771 / 715,200"

// A bare chamber in year 0, with a leak at 150 whose rate is 5.
pub fn open_one_leak(tab: BrowserTab) {
  tab.click("Pause")
  enter(tab, "A bare chamber")
  tab.type("Drip rate", "5")
  tap(tab, 150, 150)
}

pub fn press_keys(tab: BrowserTab, keys: Str) {
  for key in keys.words() { tab.press(key) }
  wait(300ms)
}

pub fn hold(tab: BrowserTab, key: Str, repeats: Int) {
  tab.key_down(key)
  for _ in 0..repeats {
    wait(33ms)
    tab.key_repeat(key)
  }

  tab.key_up(key)
  wait(300ms)
}

pub fn press_button(tab: BrowserTab, label: Str) {
  tab.click(label)
  wait(300ms)
}

// How many changes there were to undo.
pub fn undo_all(tab: BrowserTab) -> Int {
  var count = 0
  while not tab.is_disabled("Undo") {
    press_keys(tab, "z")
    count += 1
  }

  count
}

pub fn far_end(tab: BrowserTab) -> Text { tab.texts(css(".far-end"))[0] }

pub fn look(tab: BrowserTab) {
  tab.set_gpu_drawing(true)
  wait(100ms)
  tab.set_gpu_drawing(false)
}

// The lowest row that the plaque's figures reach.
pub fn bottom_of_figures(tab: BrowserTab) -> F64 {
  box = tab.bounding_box(css("dl"))
  Window.of(tab).place_at(box.x, box.y + box.height).1
}

// No time passes.
pub fn move_pointer(tab: BrowserTab, x: F64, y: F64) {
  (left, top) = Window.of(tab).pixel_at(x, y)
  tab.point_at(css("canvas"), left, top)
}

// Moves the pointer, and waits for the lamp to catch up.
pub fn point_at(tab: BrowserTab, x: F64, y: F64) {
  move_pointer(tab, x, y)
  wait(300ms)
}

pub fn tap(tab: BrowserTab, x: F64, y: F64) {
  point_at(tab, x, y)
  tab.pointer_down()
  tab.pointer_up()
  wait(100ms)
}

// No time passes.
pub fn flick(tab: BrowserTab, from: (F64, F64), to: (F64, F64)) {
  move_pointer(tab, from.0, from.1)
  tab.pointer_down()
  move_pointer(tab, to.0, to.1)
  tab.pointer_up()
}

pub fn drag(tab: BrowserTab, from: (F64, F64), to: (F64, F64)) {
  point_at(tab, from.0, from.1)
  tab.pointer_down()
  point_at(tab, to.0, to.1)
  tab.pointer_up()
  wait(100ms)
}

// Takes the pointer to where the Drip rate slider has this rate.
pub fn point_at_rate(tab: BrowserTab, rate: Int) {
  box = tab.bounding_box("Drip rate")
  tab.point_at("Drip rate", 8 + (box.width - 16) * F64(rate - 1) / 8, box.height / 2)
}

// Drags that slider's thumb through some rates.
pub fn drag_rate(tab: BrowserTab, rates: [Int]) {
  for k, rate in rates {
    point_at_rate(tab, rate)
    if k == 0 { tab.pointer_down() }
    wait(100ms)
  }

  tab.pointer_up()
  wait(100ms)
}

// Takes the pointer along a level line, a cell at a time.
pub fn creep(tab: BrowserTab, from: Int, to: Int, y: F64) {
  for k in 1..=(to - from).abs() {
    move_pointer(tab, F64(from + k * (to - from).clamp(-1, 1)) + 0.5, y)
  }

  wait(100ms)
}

pub fn put_finger(tab: BrowserTab, x: F64, y: F64, finger: Int = 1) {
  (left, top) = Window.of(tab).pixel_at(x, y)
  tab.finger_down(css("canvas"), left, top, finger: finger)
}

pub fn move_finger(tab: BrowserTab, x: F64, y: F64, finger: Int = 1) {
  (left, top) = Window.of(tab).pixel_at(x, y)
  tab.finger_move(css("canvas"), left, top, finger: finger)
}

pub fn touch(tab: BrowserTab, x: F64, y: F64) {
  put_finger(tab, x, y)
  tab.finger_up()
  wait(100ms)
}

pub fn slide_finger(tab: BrowserTab, from: (F64, F64), to: (F64, F64)) {
  put_finger(tab, from.0, from.1)
  move_finger(tab, to.0, to.1)
  tab.finger_up()
  wait(100ms)
}

// Puts two fingers down side by side, and slides them until each is `to` cells from their middle.
pub fn pinch(tab: BrowserTab, middle: (F64, F64), from: F64, to: F64) {
  (x, y) = middle
  fingers = [(1, -1.0), (2, 1.0)]
  for (finger, side) in fingers { put_finger(tab, x + side * from, y, finger: finger) }
  for (finger, side) in fingers { move_finger(tab, x + side * to, y, finger: finger) }
  for (finger, _) in fingers { tab.finger_up(finger: finger) }
  wait(100ms)
}

pub fn color_at(tab: BrowserTab, x: F64, y: F64) -> TestColor {
  (left, top) = Window.of(tab).pixel_at(x, y)
  tab.color_at(css("canvas"), left, top)
}

// From 0 for black to 765 for white.
pub fn brightness(tab: BrowserTab, x: F64, y: F64) -> Int {
  color = color_at(tab, x, y)
  Int(color.r) + color.g + color.b
}

// Whether there's any of water's bright blue between two heights.
pub fn has_water(tab: BrowserTab, x: F64, top: Int, bottom: Int) -> Bool {
  for y in top..bottom by 2 {
    color = color_at(tab, x, F64(y))
    if color.b > 140 and color.b > color.r { return true }
  }

  false
}

// Away from the lamp, the air is far bluer than any stone.
pub fn is_air(tab: BrowserTab, x: F64, y: F64) -> Bool {
  color = color_at(tab, x, y)
  Int(color.b) > Int(color.r) + 25
}

pub fn brightest_in(tab: BrowserTab, top_left: (Int, Int), bottom_right: (Int, Int)) -> Int {
  var brightest = 0
  for y in top_left.1..bottom_right.1 {
    for x in top_left.0..bottom_right.0 {
      brightest = max(brightest, brightness(tab, F64(x), F64(y) + 0.5))
    }
  }

  brightest
}
