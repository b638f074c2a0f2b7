// Small caves for tests, drawn as text.
import ../drop { Drop }
import ../pace { Pace }
import ../stone { Cell, Stone }

// Sketches sit well away from the grid's edges, which are solid.
const margin = 100

// The cell at a column and a row of a sketch.
pub fn spot(column: Int, row: Int) -> Cell { Cell { x: margin + column, y: margin + row } }

// Each # is a cell of bedrock.
pub fn sketch(picture: Str) -> Stone {
  var drawn = Stone()
  for row, line in picture.lines() {
    for column, mark in line.bytes {
      if mark == '#' { _ = drawn.replace(spot(column, row), :bedrock) }
    }
  }

  drawn
}

pub fn drop_at(at: Cell, pace: Pace) -> Drop { Drop { at, start: at, heading: :right, pace } }
