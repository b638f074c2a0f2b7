// The splashes that drops make, and the chips of broken stone. They're only for show, and carry no
// mineral.
import shading { Vec2, vec2 }
import ./drop { Drop }
import ./stone { Cell }

pub table Kind | seconds: F32 {
  on_stone     | 0.45
  on_lake      | 2.4
  chip         | 1.2
}

// In a hurry, there are far more splashes than anyone could see.
const most_splashes = 80
const most_chips = 500

pub data Splash { at: Vec2, kind: Kind, seed: u32, age: F32 = 0 }

pub type Spray {
  pub readonly splashes: List<Splash> = [],
  pub readonly chips: List<Splash> = [],
  next_seed: u32 = 0,
}

pub fn Spray.new() -> Spray { Spray {} }

// Adds a splash for each drop that has hit something in the latest tick.
pub fn Spray.notice(edit self, drops: [Drop]) {
  for drop in drops {
    is_on_lake = drop.is_in_lake() and drop.is_falling()
    if @splashes.size >= most_splashes or not (is_on_lake or drop.has_just_landed()) { continue }
    @add(drop.at, if is_on_lake { :on_lake } else { :on_stone })
  }
}

pub fn Spray.shatter(edit self, cells: [Cell]) {
  stride = 1 + cells.size / most_chips
  for k, cell in cells {
    if k % stride == 0 { @add(cell, :chip) }
  }
}

fn Spray.add(edit self, cell: Cell, kind: Kind) {
  @next_seed = @next_seed +% 16
  edit list = if kind == :chip { @chips } else { @splashes }
  list.push(Splash { at: center(cell), kind, seed: @next_seed })
}

pub fn Spray.fade(edit self, seconds: F32) {
  age(edit @splashes, seconds)
  age(edit @chips, seconds)
}

fn age(edit splashes: List<Splash>, seconds: F32) {
  for edit splash in splashes { splash.age += seconds }
  splashes.retain(splash => splash.age < splash.kind.seconds)
}

pub fn center(cell: Cell) -> Vec2 { vec2(F32(cell.x), F32(cell.y)) + 0.5 }
