// How a visitor's strokes reshape the rock.
import ./cave { Cave }
import ./leak
import ./stone { Cell, Material, Stone, cell_count, height, width }

// A ceiling keeps some rock over it for leaks to come through, and stays clear of the floor.
const highest_ceiling = 14
const lowest_ceiling = 176

pub const brush_radius = 5

// Whether the top row and both outermost columns have the bedrock that they had.
spec fn keeps_walls(before: Stone, after: Stone) -> Bool {
  every cell: Cell {
    if cell.x == 0 or cell.x == width - 1 or cell.y == 0 {
      after.is_bedrock(cell) == before.is_bedrock(cell)
    }
  }
}

// Makes the roof follow a line, whether that's above or below where it is now.
pub fn draw_ceiling(edit cave: Cave, from: Cell, to: Cell) {
  proved require from.is_near_cave() and to.is_near_cave()
  claim keeps_walls(old cave.stone, cave.stone)

  for point in line(from, to) {
    move_roof(edit cave, point.x, point.y.clamp(highest_ceiling, lowest_ceiling))
  }
}

// Fills in all that's over the level, and cuts away any rock that would then hang below it.
fn move_roof(edit cave: Cave, x: Int, level: Int) {
  old_roof = leak.mouth(cave.stone, x)?.y else height
  for y in old_roof..level { reshape(edit cave, Cell { x, y }, :bedrock) }
  for y in level..lowest_ceiling {
    if not cave.stone.is_bedrock(Cell { x, y }) { break }
    reshape(edit cave, Cell { x, y }, :air)
  }
}

// Lays rock along a line, or cuts away whatever is there.
pub fn brush(edit cave: Cave, from: Cell, to: Cell, material: Material) {
  proved require from.is_near_cave() and to.is_near_cave()
  claim keeps_walls(old cave.stone, cave.stone)

  for point in line(from, to) {
    for down in -brush_radius..=brush_radius {
      for right in -brush_radius..=brush_radius {
        if right * right + down * down > brush_radius * (brush_radius + 1) { continue }
        reshape(edit cave, point.offset(right, down), material)
      }
    }
  }
}

// The outermost cells are left alone, so that the cave always has walls and a roof.
fn reshape(edit cave: Cave, cell: Cell, material: Material) {
  if 0 < cell.x < width - 1 and cell.y > 0 { cave.replace(cell, material) }
}

fn line(from: Cell, to: Cell) -> List<Cell> {
  proved require from.is_near_cave() and to.is_near_cave()
  claim every point in result { point.is_near_cave() }

  (right, down) = (to.x - from.x, to.y - from.y)
  steps = max(max(right.abs(), down.abs()), 1)
  List.filled_by(steps + 1, step => from.offset(right * step / steps, down * step / steps))
}

// Sends any calcite that has lost its hold on the bedrock down the drain, and returns its cells.
pub fn crumble_loose(edit cave: Cave) -> List<Cell> {
  loose = find_loose(cave.stone)
  for cell in loose { cave.replace(cell, :air) }
  loose
}

fn find_loose(stone: Stone) -> List<Cell> {
  var calcite = List<Cell>()
  for k, fill in stone.calcite {
    if fill > 0 { calcite.push(Cell { x: k % width, y: k / width }) }
  }

  // A hold spreads from the bedrock through solid calcite.
  var is_held = List.filled(cell_count, false)
  var reached = calcite.filter(cell => cell.neighbors().any(next => stone.is_bedrock(next)))
  while reached.pop() is some(cell) {
    decreases (is_held.count(held => not held), reached.size)

    if stone.calcite_at(cell) == 0 or is_held[cell.index()] { continue }
    is_held[cell.index()] = true
    if stone.is_solid(cell) { reached.extend(cell.neighbors()) }
  }

  calcite.filter(cell => not is_held[cell.index()])
}
