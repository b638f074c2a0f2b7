// All that happens to a cave besides time, in a form that can be kept and done again.
import shading { Vec2 }
import ./cave { Cave }
import ./pace { Pace }
import ./sculpting
import ./stone { Cell, GridX, Material }

// A drag can go on far outside the window, but needn't be followed far.
const least_reach = -1_000
const most_reach = 1_500

// A column or a row that the pointer is followed to.
pub type Reach = Int where least_reach <= it <= most_reach

pub type StrokeEnd = Cell
  where least_reach <= it.x <= most_reach and least_reach <= it.y <= most_reach

pub fn cell_at(at: Vec2) -> StrokeEnd { Cell { x: within_reach(at.x), y: within_reach(at.y) } }

fn within_reach(cells: F32) -> Reach { cells.floor().to_int_clamped(least_reach, most_reach) }

pub type Edit =
  | set_leak(x: GridX, pace: Pace)
  | plug(x: GridX)
  | move_leak(from: GridX, to: GridX)
  | ceiling(from: StrokeEnd, to: StrokeEnd)
  | brush(from: StrokeEnd, to: StrokeEnd, material: Material)
  | crumble

// Returns the cells that fell.
pub fn Edit.make(self, edit cave: Cave) -> List<Cell> {
  match self {
    :set_leak(x, pace) => cave.set_leak(x, pace)
    :plug(x) => cave.plug_leak(x)
    :move_leak(from, to) => cave.move_leak(from, to)
    :ceiling(from, to) => sculpting.draw_ceiling(edit cave, from, to)
    :brush(from, to, material) => sculpting.brush(edit cave, from, to, material)
    :crumble => return sculpting.crumble_loose(edit cave)
  }

  []
}

// Whether it would leave any stone different, or any leak's place or pace. A steep ceiling can put
// back what it has just cut, so the only sure way to tell is to try it.
pub fn Edit.alters(self, cave: Cave) -> Bool {
  var trial = copy cave
  _ = @make(edit trial)
  settings_of(trial) != settings_of(cave) or trial.stone != cave.stone
}

fn settings_of(cave: Cave) -> List<(GridX, Pace)> { cave.leaks.map(leak => (leak.x, leak.pace)) }

pub fn Edit.is_sculpting(self) -> Bool { self is not :set_leak(_, _) | :plug(_) | :move_leak(_, _) }

// Roughly how long it takes, by how many moves a drop could make meanwhile.
pub fn Edit.effort(self) -> Size {
  match self {
    :set_leak(_, _) | :plug(_) | :move_leak(_, _) => 1
    :ceiling(from, to) | :brush(from, to, _) =>
      10 * (1 + max((to.x - from.x).abs(), (to.y - from.y).abs()))
    :crumble => 4_000
  }
}
