// The splashes that drops make. They're only for show, and carry no mineral.
import shading { Vec2, vec2 }
import ./drop { Drop }
import ./stone

pub const splash_seconds: F32 = 0.45
pub const ripple_seconds: F32 = 2.4

// In a hurry, there are far more splashes than anyone could see.
const most_splashes = 80

pub data Splash { at: Vec2, is_on_lake: Bool, seed: u32, age: F32 = 0 }

pub type Spray { pub readonly splashes: List<Splash> = [], next_seed: u32 = 0 }

pub fn Spray.new() -> Spray { Spray {} }

// Adds a splash for each drop that has hit something in the latest tick.
pub fn Spray.notice(edit self, drops: [Drop]) {
  for drop in drops {
    is_on_lake = drop.is_in_lake() and drop.is_falling()
    if @splashes.size >= most_splashes or not (is_on_lake or drop.has_just_landed()) { continue }
    @next_seed = @next_seed +% 16
    @splashes.push(Splash { at: center(drop.at), is_on_lake, seed: @next_seed })
  }
}

pub fn Spray.fade(edit self, seconds: F32) {
  for edit splash in @splashes { splash.age += seconds }
  @splashes.retain(
    splash => splash.age < (if splash.is_on_lake { ripple_seconds } else { splash_seconds })
  )
}

pub fn center(cell: stone.Cell) -> Vec2 { vec2(F32(cell.x), F32(cell.y)) + 0.5 }
