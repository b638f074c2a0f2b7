// The figures that the page shows about a cave.
import ./cave { Cave }
import ./leak
import ./stone { Stone, capacity, width }

// Calcite that joins two rocks closer than this is only a crust.
const shortest_column = 24

pub data Survey {
  year: Int = 0,
  columns: Int = 0,
  in_stone: Int = 0,
  in_drops: Int = 0,
  drained: Int = 0,
  seeped: Int = 0,
}

// Each figure is counted for itself, and none is worked out from the others.
pub fn Survey.of(cave: Cave) -> Survey {
  claim result.in_stone + result.in_drops + result.drained == result.seeped

  Survey {
    year: cave.year,
    columns: count_columns(cave.stone),
    in_stone: cave.stone.calcite.sum(),
    in_drops: cave.mineral_in_drops(),
    drained: cave.drained,
    seeped: cave.seeped,
  }
}

// Columns that have grown together count as one.
fn count_columns(stone: Stone) -> Int {
  closed = List.filled_by(width, x => is_closed(stone, x))
  var columns = 0
  for x in 1..width {
    if closed[x] and not closed[x - 1] { columns += 1 }
  }

  columns
}

// Whether solid calcite runs straight down from the roof to the rock below.
fn is_closed(stone: Stone, x: Int) -> Bool {
  top = leak.mouth(stone, x) else return false
  var cell = top
  while stone.calcite_at(cell) == capacity { cell = cell.below() }
  stone.is_bedrock(cell) and cell.y - top.y >= shortest_column
}
