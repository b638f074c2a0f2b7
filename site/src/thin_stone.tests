// Whether stone that's one cell thick shows in the picture.
import math { tau }
import random
import shading { Vec2, direction, vec2 }
import test_tabs { BrowserTab, css, wait }
import ./cave { Cave }
import ./framing { Framing }
import ./stone { Cell, Stone }
import ./tools { Tool }
import ./visitor { enter, figures, go_to, hurry_past, look, open_cave, press_keys }
import ./world { World }

with test_tabs

// A tab, and a copy of its framing, which says where each place in the cave is shown.
data View { tab: BrowserTab, width: F64, framing: Framing }

fn View.open(width: Int, height: Int, pixel_ratio: F64 = 1) -> View {
  tab = open_cave()
  tab.resize(width, height, pixel_ratio: pixel_ratio)
  go_to(tab, 60_000)
  var framing = Framing()
  framing.resize(F64(width), F64(height))
  View { tab, width: F64(width), framing }
}

fn View.pixel_at(self, place: Vec2) -> (F64, F64) {
  camera = @framing.camera()
  (from_corner, scale) = (place - camera.top_left, @width / F64(camera.size.x))
  (F64(from_corner.x) * scale, F64(from_corner.y) * scale)
}

fn View.point_at(self, place: Vec2) {
  (x, y) = @pixel_at(place)
  @tab.point_at(css("canvas"), x, y)
}

// Drags from the middle of one cell to the middle of another.
fn View.drag(self, from: Vec2, to: Vec2) {
  @point_at(from + 0.5)
  @tab.pointer_down()
  @point_at(to + 0.5)
  @tab.pointer_up()
}

fn View.look_by(self, lamp: Vec2) {
  @point_at(lamp)
  wait(300ms)
  look(@tab)
}

fn View.zoom_in_on(edit self, place: Vec2) {
  @point_at(place)
  @tab.press("i")
  @framing.zoom_about(place, 2)
  @framing.bring_into_view(place)
}

// The air is dark blue, or amber near the lamp, and stone has far more red than either.
fn View.red_at(self, place: Vec2) -> Int {
  (x, y) = @pixel_at(place)
  Int(@tab.color_at(css("canvas"), x, y).r)
}

fn View.stands_out(self, place: Vec2, air: [Vec2]) -> Bool {
  red = @red_at(place)
  air.all(beside => red > @red_at(beside) + 30)
}

// The rows in which a column doesn't stand out from the air on both sides.
fn View.unseen_rows(self, x: F32, top: Int, bottom: Int) -> List<Int> {
  List.filled_by(bottom - top, k => top + k).filter(y => {
    place = vec2(x, F32(y)) + 0.5
    not @stands_out(place, [place - vec2(7, 0), place + vec2(7, 0)])
  })
}

test "a straw that the chisel grazes shows in every row, by any light and zoomed in" {
  set_time_limit(10m)
  var view = View.open(1024, 640)
  press_keys(view.tab, "4")
  view.drag(vec2(55, 70), vec2(55, 92))
  for lamp in [vec2(450, 150), vec2(62, 100)] {
    view.look_by(lamp)
    expect view.unseen_rows(49, 56, 110) == []
  }

  expect figures(view.tab) == "10,570,861 / 113,522 / 526,017 / 11,210,400"
  view.zoom_in_on(vec2(62, 100))
  look(view.tab)
  expect view.unseen_rows(49, 56, 110) == []
}

test "a grazed straw shows in every row on a phone" {
  set_time_limit(10m)
  view = View.open(390, 760, pixel_ratio: 2)
  press_keys(view.tab, "4")
  view.drag(vec2(247, 74), vec2(247, 96))
  view.look_by(vec2(340, 200))
  expect view.unseen_rows(241, 62, 112) == []
}

test "the needle that a tap of the Ceiling tool makes shows in every row" {
  set_time_limit(10m)
  view = View.open(1024, 640)
  enter(view.tab, "A bare chamber")
  for tool in ["2", "1"] {
    press_keys(view.tab, tool)
    view.drag(vec2(150, 140), vec2(150, 140))
  }

  hurry_past(view.tab, 24_000)
  go_to(view.tab, 24_000)
  expect figures(view.tab) == "154,936 / 2,726 / 3,138 / 160,800"
  for lamp in [vec2(450, 150), vec2(165, 100)] {
    view.look_by(lamp)
    expect view.unseen_rows(150, 63, 140) == []
  }
}

// ## Slivers that run any way

data Stroke { tool: Tool, from: Vec2, to: Vec2 }

// These leave slivers of new ledges, and of the Great Hall's stalagmite, curtain and straw.
fn draw_strokes(seed: Int) -> List<Stroke> {
  var luck = random.new(seed), strokes = List<Stroke>()
  for k in 0..8 {
    middle = vec2(F32(190 + 40 * (k % 4)), F32(125 + 32 * (k / 4)))
    half = (direction(F32(tau * (F64(k) + luck.float() * F64(k % 2)) / 16)) * 10).map(shading.round)
    aside = if half.x.abs() > half.y.abs() { vec2(0, 1) } else { vec2(1, 0) }
    strokes.push(Stroke { tool: :rock, from: middle - half, to: middle + half })
    strokes.push(Stroke { tool: :chisel, from: middle - half + aside, to: middle + half + aside })
  }

  for (from, to) in [
    (vec2(257, 192), vec2(247, 214)),
    (vec2(272, 192), vec2(262, 214)),
    (vec2(160, 56), vec2(190, 56)),
    (vec2(160, 68), vec2(190, 68)),
    (vec2(247, 74), vec2(247, 96)),
  ] {
    strokes.push(Stroke { tool: :chisel, from, to })
  }

  strokes
}

fn middle_of(cell: Cell) -> Vec2 { vec2(F32(cell.x), F32(cell.y)) + 0.5 }

fn is_empty(stone: Stone, cell: Cell) -> Bool {
  not stone.is_solid(cell) and stone.calcite_at(cell) == 0
}

// If the cell is solid, and some line through it has only air to each side, this gives a place
// on each side that's clear of all stone.
fn air_beside_thread(stone: Stone, cell: Cell) -> List<Vec2>? {
  if not stone.is_solid(cell) { return none }
  (right, down) = try [(1, 0), (0, 1), (1, 1), (1, -1)].first_where(((right, down)) => {
    [-1, 1].all(side => {
      far = cell.offset(3 * side * right, 3 * side * down)
      is_empty(stone, cell.offset(side * right, side * down))
        and is_empty(stone, far)
        and far.neighbors().all(next => is_empty(stone, next))
    })
  })

  [-3, 3].map(far => middle_of(cell.offset(right * far, down * far)))
}

// A falling drop trails upward.
fn is_wet(cave: Cave, place: Vec2) -> Bool {
  cave.drops.any(drop => {
    to_drop = middle_of(drop.at) - place
    to_drop.x.abs() < 2 and -3 < to_drop.y < 12
  })
}

test "any stone that's one cell thick stands out from the air, and joins the stone next to it" {
  set_time_limit(10m)
  (seed, width, height, zooms) = each((1, 768, 480, 0), (2, 390, 760, 0), (3, 768, 480, 3))
  var view = View.open(width, height), world = World(:great_hall)
  for stroke in draw_strokes(seed) {
    view.tab.press(if stroke.tool == :rock { "3" } else { "4" })
    view.drag(stroke.from, stroke.to)
    world.apply(:stroke(stroke.tool, stroke.from, stroke.to))
  }

  // The chips have to fall out of the way.
  world.step(:pause, none)
  wait(3s)
  for _ in 0..zooms { view.zoom_in_on(vec2(250, 172)) }
  view.look_by(vec2(280, 180))

  (camera, stone) = (view.framing.camera(), world.cave.stone)
  var places = List<(Vec2, List<Vec2>)>()
  for y in 58..220 {
    for x in 160..330 {
      cell = Cell { x, y }
      from_middle = (middle_of(cell) - camera.top_left - camera.size / 2).map(shading.abs)
      if from_middle.x > camera.size.x / 2 - 4 or from_middle.y > camera.size.y / 2 - 4 { continue }
      air = air_beside_thread(stone, cell) else continue
      if (air + [middle_of(cell)]).any(place => is_wet(world.cave, place)) { continue }
      for (right, down) in [(0, 0), (1, 0), (-1, 1), (0, 1), (1, 1)] {
        next = cell.offset(right, down)
        if stone.is_solid(next) {
          places.push((middle_of(cell).mix(middle_of(next), 0.5), air))
        }
      }
    }
  }

  expect places.size > 50
  expect places.filter(((place, air)) => not view.stands_out(place, air)) == []
}
