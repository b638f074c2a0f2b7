// Which part of the cave the window shows.
import shading { Camera2d, Vec2, vec2 }
import extra/gestures { Motion }
import extra/zoomable/zoom { Extent, Zoom, drawn_at, point_at }
import ./stone

// The whole scene is the stone's grid, with the lake below it.
const scene_width = F64(stone.width)
const scene_height = F64(stone.height + 64)
pub const scene_size = vec2(F32(scene_width), F32(scene_height))
const closest = 6.0

// The window's size is in pixels.
pub type Framing { width: F64 = 1, height: F64 = 1, zoom: Zoom = Zoom() }

pub fn Framing.new() -> Framing { Framing {} }

pub fn Framing.resize(edit self, width: F64, height: F64) {
  if (width, height) == (@width, @height) { return }
  (@width, @height) = (max(width, 1), max(height, 1))
  @follow(Motion { x: 0, y: 0 })
}

// A wide window starts with the whole scene in it. That would be a thin strip on an upright phone,
// which gets the middle and can drag to the rest.
fn Framing.pixels_per_cell(self) -> F64 {
  (@width / scene_width).clamp(@height / scene_height * 0.8, @height / scene_height)
}

pub fn Framing.is_narrow(self) -> Bool { scene_width * @pixels_per_cell() > @width + 1 }

fn Framing.across(self) -> Extent { Extent(@width, scene_width * @pixels_per_cell()) }
fn Framing.down(self) -> Extent { Extent(@height, scene_height * @pixels_per_cell()) }

pub fn Framing.follow(edit self, motion: Motion) {
  @zoom.follow(motion, @across(), @down(), closest)
}

pub fn Framing.magnification(self) -> F64 { @zoom.scale }

pub fn Framing.zoom_about(edit self, place: Vec2, scale: F64) {
  (x, y) = @pixel_at(place)
  @follow(Motion { x, y, scale })
}

// Slides the view until a place is in the middle half of the window, or the scene runs out.
pub fn Framing.bring_into_view(edit self, place: Vec2) {
  (from_x, from_y) = @pixel_at(place)
  x = from_x.clamp(@width * 0.25, @width * 0.75)
  y = from_y.clamp(@height * 0.25, @height * 0.75)
  @follow(Motion { x, y, dx: x - from_x, dy: y - from_y })
}

fn Framing.pixel_at(self, place: Vec2) -> (F64, F64) {
  (
    drawn_at(F64(place.x) / scene_width, @zoom.x, @zoom.scale, @across()),
    drawn_at(F64(place.y) / scene_height, @zoom.y, @zoom.scale, @down()),
  )
}

// The place in the cave that's under a pixel of the window.
pub fn Framing.place_at(self, x: F64, y: F64) -> Vec2 {
  vec2(
    F32(point_at(x, @zoom.x, @zoom.scale, @across()) * scene_width),
    F32(point_at(y, @zoom.y, @zoom.scale, @down()) * scene_height),
  )
}

// A rectangle of the cave.
pub data Area { top_left: Vec2, bottom_right: Vec2 }

pub fn Area.is_within(self, reach: F32, place: Vec2) -> Bool {
  @top_left.x - reach < place.x < @bottom_right.x + reach
    and @top_left.y - reach < place.y < @bottom_right.y + reach
}

pub fn Framing.camera(self) -> Camera2d {
  top_left = @place_at(0, 0)
  Camera2d { top_left, size: @place_at(@width, @height) - top_left }
}
