// Whether stone that's one cell thick shows in the picture.
import math { tau }
import random
import shading { Vec2, direction, vec2 }
import test_tabs { BrowserTab, wait }
import ../cave { Cave }
import ../stone { Cell, Stone }
import ../test_helpers/page_steps {
  color_at, enter, figures, flick, go_to, hurry_past, look, move_pointer, open_cave, point_at,
  press_keys,
}
import ../test_helpers/window { Window }
import ../tools { Tool }
import ../world { World }

with test_tabs

// The picture is `scale` times as large as at first, and the place `about` has stayed still.
data Zoom { about: Vec2 = Vec2.zero(), scale: F32 = 1 }

fn Zoom.shown_at(self, place: Vec2) -> (F64, F64) { as_pair(@about + (place - @about) * @scale) }

fn as_pair(place: Vec2) -> (F64, F64) { (F64(place.x), F64(place.y)) }

// Whether a place is in the window, and at least 4 cells from its edges.
fn Zoom.shows(self, window: Window, place: Vec2) -> Bool {
  [place - 4, place + 4].all(corner => {
    (x, y) = @shown_at(corner)
    (left, top) = window.pixel_at(x, y)
    0 <= left <= F64(window.width) and 0 <= top <= F64(window.height)
  })
}

fn open_at_60_000(window: Window, pixel_ratio: F64 = 1) -> BrowserTab {
  tab = open_cave(window: window, pixel_ratio: pixel_ratio)
  go_to(tab, 60_000)
  tab
}

fn look_by(tab: BrowserTab, lamp: (F64, F64)) {
  point_at(tab, lamp.0, lamp.1)
  look(tab)
}

// The air is dark blue, or amber near the lamp, and stone has far more red than either.
fn stands_out(tab: BrowserTab, zoom: Zoom, place: Vec2, air: [Vec2]) -> Bool {
  reds = ([place] + air).map(each_place => {
    (x, y) = zoom.shown_at(each_place)
    color_at(tab, x, y).r
  })

  reds[1..].all(beside => reds[0] > beside + 30)
}

// The rows in which a column doesn't stand out from the air on both sides.
fn unseen_rows(tab: BrowserTab, x: F32, top: Int, bottom: Int, zoom: Zoom = Zoom {}) -> List<Int> {
  List.filled_by(bottom - top, k => top + k).filter(y => {
    place = vec2(x, F32(y)) + 0.5
    not stands_out(tab, zoom, place, [place - vec2(7, 0), place + vec2(7, 0)])
  })
}

test "a straw that the chisel grazes shows in every row, by any light and zoomed in" {
  set_time_limit(10m)
  tab = open_at_60_000(:desktop)
  press_keys(tab, "4")
  flick(tab, (55.5, 70.5), (55.5, 92.5))
  for lamp in [(450.0, 150.0), (62.0, 100.0)] {
    look_by(tab, lamp)
    expect unseen_rows(tab, 49, 56, 110) == []
  }

  expect figures(tab) == "10,570,861 / 113,522 / 526,017 / 11,210,400"

  // Bringing the lamp into view takes the view to the left wall.
  tab.press("i")
  look(tab)
  expect unseen_rows(tab, 49, 56, 110, zoom: Zoom { about: vec2(0, 100), scale: 2 }) == []
}

test "a grazed straw shows in every row on a phone" {
  set_time_limit(10m)
  tab = open_at_60_000(:phone, pixel_ratio: 2)
  press_keys(tab, "4")
  flick(tab, (247.5, 74.5), (247.5, 96.5))
  look_by(tab, (340, 200))
  expect unseen_rows(tab, 241, 62, 112) == []
}

test "the needle that a tap of the Ceiling tool makes shows in every row" {
  set_time_limit(10m)
  tab = open_at_60_000(:desktop)
  enter(tab, "A bare chamber")
  for tool in ["2", "1"] {
    press_keys(tab, tool)
    flick(tab, (150.5, 140.5), (150.5, 140.5))
  }

  hurry_past(tab, 24_000)
  go_to(tab, 24_000)
  expect figures(tab) == "154,936 / 2,726 / 3,138 / 160,800"
  for lamp in [(450.0, 150.0), (165.0, 100.0)] {
    look_by(tab, lamp)
    expect unseen_rows(tab, 150, 63, 140) == []
  }
}

// ## Slivers that run any way

data Stroke { tool: Tool, from: Vec2, to: Vec2 }

// These leave slivers of new ledges, and of the Great Hall's stalagmite, curtain and straw.
fn draw_strokes(seed: Int) -> List<Stroke> {
  var luck = random.new(seed), strokes = List<Stroke>()
  for k in 0..8 {
    middle = vec2(F32(190 + 40 * (k % 4)), F32(125 + 32 * (k / 4)))
    half = (direction(F32(tau * (F64(k) + luck.float() * F64(k % 2)) / 16)) * 10).map(shading.round)
    aside = if half.x.abs() > half.y.abs() { vec2(0, 1) } else { vec2(1, 0) }
    strokes.push(Stroke { tool: :rock, from: middle - half, to: middle + half })
    strokes.push(Stroke { tool: :chisel, from: middle - half + aside, to: middle + half + aside })
  }

  for (from, to) in [
    (vec2(257, 192), vec2(247, 214)),
    (vec2(272, 192), vec2(262, 214)),
    (vec2(160, 56), vec2(190, 56)),
    (vec2(160, 68), vec2(190, 68)),
    (vec2(247, 74), vec2(247, 96)),
  ] {
    strokes.push(Stroke { tool: :chisel, from, to })
  }

  strokes
}

fn middle_of(cell: Cell) -> Vec2 { vec2(F32(cell.x), F32(cell.y)) + 0.5 }

fn is_empty(stone: Stone, cell: Cell) -> Bool {
  not stone.is_solid(cell) and stone.calcite_at(cell) == 0
}

// If the cell is solid, and some line through it has only air to each side, this gives a place
// on each side that's clear of all stone.
fn air_beside_thread(stone: Stone, cell: Cell) -> List<Vec2>? {
  if not stone.is_solid(cell) { return none }
  (right, down) = try [(1, 0), (0, 1), (1, 1), (1, -1)].first_where(((right, down)) => {
    [-1, 1].all(side => {
      far = cell.offset(3 * side * right, 3 * side * down)
      is_empty(stone, cell.offset(side * right, side * down))
        and is_empty(stone, far)
        and far.neighbors().all(next => is_empty(stone, next))
    })
  })

  [-3, 3].map(far => middle_of(cell.offset(right * far, down * far)))
}

// A falling drop trails upward.
fn is_wet(cave: Cave, place: Vec2) -> Bool {
  cave.drops.any(drop => {
    to_drop = middle_of(drop.at) - place
    to_drop.x.abs() < 2 and -3 < to_drop.y < 12
  })
}

test "any stone that's one cell thick stands out from the air, and joins the stone next to it" {
  set_time_limit(10m)
  (seed, window, zooms, scale) =
    each((1, Window.small, 0, 1), (2, Window.phone, 0, 1), (3, Window.small, 3, 6))
  tab = open_at_60_000(window)
  var world = World(:great_hall)
  for stroke in draw_strokes(seed) {
    tab.press(if stroke.tool == :rock { "3" } else { "4" })
    flick(tab, as_pair(stroke.from + 0.5), as_pair(stroke.to + 0.5))
    world.apply(:stroke(stroke.tool, stroke.from, stroke.to))
  }

  // The chips have to fall out of the way.
  world.step(:pause, none)
  wait(3s)
  move_pointer(tab, 250, 172)
  for _ in 0..zooms { tab.press("i") }
  zoom = Zoom { about: vec2(250, 172), scale: F32(scale) }
  look_by(tab, zoom.shown_at(vec2(280, 180)))

  stone = world.cave.stone
  var places = List<(Vec2, List<Vec2>)>()
  for y in 58..220 {
    for x in 160..330 {
      cell = Cell { x, y }
      if not zoom.shows(window, middle_of(cell)) { continue }
      air = air_beside_thread(stone, cell) else continue
      if (air + [middle_of(cell)]).any(place => is_wet(world.cave, place)) { continue }
      for (right, down) in [(0, 0), (1, 0), (-1, 1), (0, 1), (1, 1)] {
        next = cell.offset(right, down)
        if stone.is_solid(next) {
          places.push((middle_of(cell).mix(middle_of(next), 0.5), air))
        }
      }
    }
  }

  expect places.size > 50
  expect places.filter(((place, air)) => not stands_out(tab, zoom, place, air)) == []
}
