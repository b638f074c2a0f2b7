// The figures that the page shows about a cave.
import ./cave { Cave }
import ./flow { Side }
import ./leak
import ./stone { Cell, Stone, capacity, width }

// Calcite that joins two rocks closer than this is only a crust.
const shortest_column = 24

// Fewer rows of air than this, between calcite and a wall, are only bubbles.
const lowest_opening = 12

pub data Survey {
  year: Int = 0,
  columns: Int = 0,
  in_stone: Int = 0,
  in_drops: Int = 0,
  drained: Int = 0,
  seeped: Int = 0,
}

// Each figure is counted for itself, and none is worked out from the others.
pub fn Survey.of(cave: Cave) -> Survey {
  claim result.in_stone + result.in_drops + result.drained == result.seeped
  claim result.in_stone == cave.stone.calcite.sum()
  claim result.drained == cave.drained and result.seeped == cave.seeped
  claim never panics
  claim terminates

  Survey {
    year: cave.year,
    columns: count_columns(cave.stone),
    in_stone: cave.stone.calcite.sum(),
    in_drops: cave.mineral_in_drops(),
    drained: cave.drained,
    seeped: cave.seeped,
  }
}

// ## Columns

// A line of solid calcite, one cell wide, that runs from the roof straight down to rock. `bottom`
// is the row of that rock.
data Shaft { x: Size, top: Size, bottom: Size }

// Shafts that have grown together, by the outermost two.
data Cluster { left: Shaft, right: Shaft }

fn count_columns(stone: Stone) -> Int {
  var clusters = List<Cluster>()
  for x in 0..width {
    shaft = shaft_at(stone, x) else continue
    if clusters.last() is some(last) and are_one_column(stone, last.right, shaft) {
      clusters[clusters.size - 1].right = shaft
    } else {
      clusters.push(Cluster { left: shaft, right: shaft })
    }
  }

  clusters.count(
    cluster => stands_clear(stone, cluster.left, :left)
      and stands_clear(stone, cluster.right, :right)
  )
}

// Whether the calcite ends in air on one side, which a crust on a wall doesn't.
fn stands_clear(stone: Stone, shaft: Shaft, side: Side) -> Bool {
  var open_rows = 0
  for y in shaft.top..shaft.bottom {
    var x: Int = shaft.x
    while stone.calcite_at(Cell { x, y }) == capacity { x += side.sign }
    if not stone.is_bedrock(Cell { x, y }) { open_rows += 1 }
    if open_rows == lowest_opening { return true }
  }

  false
}

fn shaft_at(stone: Stone, x: Int) -> Shaft? {
  top = (try leak.mouth(stone, x)).y
  var bottom = top
  while stone.calcite_at(Cell { x, y: bottom }) == capacity { bottom += 1 }
  if bottom - top < shortest_column or not stone.is_bedrock(Cell { x, y: bottom }) { return none }
  Shaft { x, top, bottom }
}

// Neighbors trap pockets of air as they fuse, and columns that stand well apart still share the
// crust on the floor. So two are one if calcite joins them for over a quarter of their height.
fn are_one_column(stone: Stone, left: Shaft, right: Shaft) -> Bool {
  (top, bottom) = (max(left.top, right.top), min(left.bottom, right.bottom))
  var joined_rows = 0
  for y in top..bottom {
    if is_all_calcite(stone, left.x + 1, right.x, y) { joined_rows += 1 }
    if 4 * joined_rows > bottom - top { return true }
  }

  false
}

fn is_all_calcite(stone: Stone, from_x: Int, to_x: Int, y: Int) -> Bool {
  for x in from_x..to_x {
    if stone.calcite_at(Cell { x, y }) < capacity { return false }
  }

  true
}
