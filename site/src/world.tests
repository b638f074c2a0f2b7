import shading { vec2 }
import ./stone { Stone, height, width }
import ./test_helpers/world_steps { carry_out, leaks_of }

// Taps as if the slider were at this pace. A visitor who set it first would change the chosen leak,
// and one who set it afterward would make a second change.
pub fn tap_with_pace(edit world: World, at: Vec2, pace: Pace, gesture: Gesture? = none) {
  world.pace = pace
  world.apply(:tap_roof(at), gesture)
}

test "each tool's stroke does its own work" {
  (tool, is_solid_on_line, is_solid_above) =
    each((Tool.ceiling, false, true), (Tool.rock, true, false), (Tool.leak, false, false))
  var world = World(:bare)
  world.apply(:stroke(tool, vec2(90, 150), vec2(110, 150)))
  expect world.cave.stone.is_solid(Cell { x: 100, y: 150 }) == is_solid_on_line
  expect world.cave.stone.is_solid(Cell { x: 100, y: 120 }) == is_solid_above
}

test "a straw whose roof is chiseled away falls in chips" {
  var world = World(:bare)
  tap_with_pace(edit world, vec2(100, 90), 1)
  for _ in 0..4_000 { world.step(:watch, none) }
  world.apply(:stroke(:chisel, vec2(80, 62), vec2(120, 62)))
  world.step(:watch, none)
  expect world.cave.stone.calcite[..150 * stone.width].sum() == 0
  expect not world.spray.chips.is_empty()
}

test "a step is worth no years, eight or eighty" {
  (speed, years) = each((Speed.pause, 0), (Speed.watch, 8), (Speed.hurry, 80))
  var world = World(:bare)
  world.step(speed, none)
  expect world.cave.year == years
}

// ## Deeds all over the cave

// A visit keeps to one place, so that its deeds meet each other's water and stone.
table Place  | x: Int {
  left_wall  | 0
  open_floor | 120
  shore      | 232
  lake       | 256
  right_wall | 511
}

table Level | y: Int {
  sky       | -5_000
  top       | 0
  roof      | 62
  midair    | 150
  floor     | 235
  waterline | 256
}

type Nudge = Int where -16 <= it <= 16
data Spot { level: Level, right: Nudge, down: Nudge }
type Blade = Tool where it != :leak

// A visitor opens a leak, lets it drip, and then makes a stroke.
data Turn { leak: Nudge, pace: Pace, tool: Blade, from: Spot, to: Spot }

fn Spot.at(self, place: Place) -> Vec2 { vec2(F32(place.x + @right), F32(@level.y + @down)) }

fn has_walls_and_roof(stone: Stone) -> Bool {
  List.filled_by(width, x => Cell { x, y: 0 }).all(cell => stone.is_bedrock(cell))
    and List.filled_by(height, y => y).all(y => {
      stone.is_bedrock(Cell { x: 0, y }) and stone.is_bedrock(Cell { x: width - 1, y })
    })
}

// The mineral in the cells that can be reached from bedrock, by way of solid stone.
fn mineral_with_a_hold(stone: Stone) -> Int {
  var is_seen = copy stone.bedrock, edge = List<Cell>(), mineral = 0
  for k, is_rock in stone.bedrock {
    if is_rock { edge.push(Cell { x: k % width, y: k / width }) }
  }

  while edge.pop() is some(cell) {
    for next in cell.neighbors() {
      if not next.is_inside() or replace(edit is_seen[next.index()], true) { continue }
      mineral += stone.calcite_at(next)
      if stone.is_solid(next) { edge.push(next) }
    }
  }

  mineral
}

test "wherever a visitor works, the walls stand, no stone floats, and the water leaves in the end" (
  place: Place,
  turns: [Turn; 5],
) {
  set_time_limit(5m)
  var world = World(:bare)
  for turn in turns {
    tap_with_pace(edit world, vec2(F32(place.x + turn.leak), 100), turn.pace)
    for _ in 0..40 { world.step(:hurry, none) }
    world.apply(:stroke(turn.tool, turn.from.at(place), turn.to.at(place)))
    world.step(:watch, none)
    expect has_walls_and_roof(world.cave.stone)
    expect mineral_with_a_hold(world.cave.stone) == world.cave.stone.calcite.sum()
  }

  for (x, _) in leaks_of(world) {
    tap_with_pace(edit world, vec2(F32(x), 100), 1)
    world.apply(:plug)
  }

  for _ in 0..200 { world.step(:hurry, none) }
  expect world.cave.leaks.is_empty() and world.cave.drops.is_empty()
}

test "chiseling all round the edge, from far outside the window, leaves the walls and the roof" {
  var world = World(:bare)
  for x in [0, 511] {
    world.apply(:stroke(:chisel, vec2(F32(x), -1e9), vec2(F32(x), 1e9)))
  }

  for y in [0, 255] {
    world.apply(:stroke(:chisel, vec2(-1e9, F32(y)), vec2(1e9, F32(y))))
  }

  expect has_walls_and_roof(world.cave.stone)
  for (x, y) in [(1, 20), (510, 20), (100, 1), (100, 255)] {
    expect not world.cave.stone.is_solid(Cell { x, y })
  }
}
