// Where each leak's mark is, and so which leak a press takes.
import shading { Vec2, vec2 }
import ./framing { Area }
import ./stone { Cell }

pub const mark_above_mouth: F32 = 9

// This takes in the ring round a chosen leak's mark.
const mark_reach: F32 = 5.2

// A press that begins this many cells from a mark, or closer, chooses or moves its leak.
const holding_distance: F32 = 8

// A crack has to end this far down, for its mark and ring to be in the picture.
const highest_end = 14

type EndRow = Int where it >= highest_end

fn end_row(opening: Cell) -> EndRow { max(opening.y, highest_end) }

// A mark that would be among the page's words is drawn below them. They're listed from the top.
pub fn mark_of(opening: Cell, labels: [Area]) -> Vec2 {
  var mark = vec2(F32(opening.x) + 0.5, F32(end_row(opening)) - mark_above_mouth)
  for label in labels {
    if label.is_within(mark_reach, mark) { mark.y = label.bottom_right.y + mark_reach }
  }

  mark
}

// The x of the leak that a press at this place would take. Of two that tie, it's the left one.
pub fn leak_marked_near(place: Vec2, mouths: [Cell], labels: [Area]) -> Int? {
  (distance, x) = try mouths
    .sorted_by(opening => opening.x)
    .map(opening => ((mark_of(opening, labels) - place).length(), opening.x))
    .min_by(found => found.0)
  if distance <= holding_distance { x } else { none }
}
