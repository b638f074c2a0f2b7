// Where the controls are in the window.
import test_tabs { css, open_blank_tab, wait }

with test_tabs

test "the timeline, Undo and Redo cover no other control, nor the cave above the lake" {
  set_time_limit(10m)
  (width, height, waterline) = each((1024, 640, 512.0), (390, 760, 563.0))
  tab = open_blank_tab()
  if each(false, true) { tab.add_touch_screen() }
  tab.resize(width, height)
  tab.set_frame_rate(10)
  tab.visit("/")
  wait(300ms)

  bar = tab.bounding_box(css(".controls"))
  expect bar.y >= waterline and bar.y + bar.height <= F64(height)
  controls = tab.bounding_boxes(css(".controls :is(button, input)"))
  for k, control in controls {
    expect control.x >= 0 and control.x + control.width <= F64(width)
    expect not controls[..k].any(other => other.overlaps(control))
  }

  expect tab.bounding_box("Year").width > 150
}
