// Whether stone that's one cell thick shows in the picture.
import shading { Vec2, vec2 }
import test_tabs { BrowserTab, css, wait }
import ./framing { Framing }
import ./visitor { enter, figures, go_to, hurry_past, look, open_cave, press_keys }

with test_tabs

// A tab, and a copy of its framing, which says where each place in the cave is shown.
data View { tab: BrowserTab, width: F64, framing: Framing }

fn View.open(width: Int, height: Int, pixel_ratio: F64 = 1) -> View {
  tab = open_cave()
  tab.resize(width, height, pixel_ratio: pixel_ratio)
  go_to(tab, 60_000)
  var framing = Framing()
  framing.resize(F64(width), F64(height))
  View { tab, width: F64(width), framing }
}

fn View.pixel_at(self, place: Vec2) -> (F64, F64) {
  camera = @framing.camera()
  (from_corner, scale) = (place - camera.top_left, @width / F64(camera.size.x))
  (F64(from_corner.x) * scale, F64(from_corner.y) * scale)
}

fn View.point_at(self, place: Vec2) {
  (x, y) = @pixel_at(place)
  @tab.point_at(css("canvas"), x, y)
}

// Drags from the middle of one cell to the middle of another.
fn View.drag(self, from: Vec2, to: Vec2) {
  @point_at(from + 0.5)
  @tab.pointer_down()
  @point_at(to + 0.5)
  @tab.pointer_up()
}

fn View.look_by(self, lamp: Vec2) {
  @point_at(lamp)
  wait(300ms)
  look(@tab)
}

fn View.zoom_in_on(edit self, place: Vec2) {
  @point_at(place)
  @tab.press("i")
  @framing.zoom_about(place, 2)
  @framing.bring_into_view(place)
}

// The air is dark blue, or amber near the lamp, and stone has far more red than either.
fn View.red_at(self, place: Vec2) -> Int {
  (x, y) = @pixel_at(place)
  Int(@tab.color_at(css("canvas"), x, y).r)
}

fn View.stands_out(self, place: Vec2, air: [Vec2]) -> Bool {
  red = @red_at(place)
  air.all(beside => red > @red_at(beside) + 30)
}

// The rows in which a column doesn't stand out from the air on both sides.
fn View.unseen_rows(self, x: F32, top: Int, bottom: Int) -> List<Int> {
  List.filled_by(bottom - top, k => top + k).filter(y => {
    place = vec2(x, F32(y)) + 0.5
    not @stands_out(place, [place - vec2(7, 0), place + vec2(7, 0)])
  })
}

test "a straw that the chisel grazes shows in every row, by any light and zoomed in" {
  set_time_limit(10m)
  var view = View.open(1024, 640)
  press_keys(view.tab, "4")
  view.drag(vec2(55, 70), vec2(55, 92))
  for lamp in [vec2(450, 150), vec2(62, 100)] {
    view.look_by(lamp)
    expect view.unseen_rows(49, 56, 110) == []
  }

  expect figures(view.tab) == "10,570,861 / 113,522 / 526,017 / 11,210,400"
  view.zoom_in_on(vec2(62, 100))
  look(view.tab)
  expect view.unseen_rows(49, 56, 110) == []
}

test "a grazed straw shows in every row on a phone" {
  set_time_limit(10m)
  view = View.open(390, 760, pixel_ratio: 2)
  press_keys(view.tab, "4")
  view.drag(vec2(247, 74), vec2(247, 96))
  view.look_by(vec2(340, 200))
  expect view.unseen_rows(241, 62, 112) == []
}

test "the needle that a tap of the Ceiling tool makes shows in every row" {
  set_time_limit(10m)
  view = View.open(1024, 640)
  enter(view.tab, "A bare chamber")
  for tool in ["2", "1"] {
    press_keys(view.tab, tool)
    view.drag(vec2(150, 140), vec2(150, 140))
  }

  hurry_past(view.tab, 24_000)
  go_to(view.tab, 24_000)
  expect figures(view.tab) == "154,936 / 2,726 / 3,138 / 160,800"
  for lamp in [vec2(450, 150), vec2(165, 100)] {
    view.look_by(lamp)
    expect view.unseen_rows(150, 63, 140) == []
  }
}
