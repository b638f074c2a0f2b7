// Steps for tests that take a world through time.
import shading { vec2 }
import ../deeds { Deed }
import ../gesture { Gesture }
import ../survey { Survey }
import ../world { World, tap_with_pace }

pub const one_drag = Gesture(1)

pub fn finish(edit world: World) {
  while world.is_busy() { world.catch_up() }
}

pub fn carry_out(edit world: World, deed: Deed) {
  world.apply(deed)
  finish(edit world)
}

pub fn hurry_to(edit world: World, year: Int) {
  while world.year() < year {
    world.step(if year - world.year() >= 80 { :hurry } else { :watch }, none)
    finish(edit world)
  }
}

// The place and the pace of each.
pub fn leaks_of(world: World) -> List<(Int, Int)> {
  world.cave.leaks.map(leak => (leak.x, Int(leak.pace)))
}

// In stone, in drops, drained and all the mineral.
pub fn figures(world: World) -> (Int, Int, Int, Int) {
  survey = Survey.of(world.cave)
  (survey.in_stone, survey.in_drops, survey.drained, survey.seeped)
}

pub fn figures_in(edit world: World, year: Size) -> (Int, Int, Int, Int) {
  carry_out(edit world, :travel(year))
  expect world.cave.year == year
  figures(world)
}

pub const one_leak_at_20_000 = (270_964, 9_265, 7_771, 288_000)
pub const one_leak_at_50_000 = (699_566, 7_863, 7_771, 715_200)
pub const cut_at_50_000 = (554_398, 7_863, 152_939, 715_200)

// A bare chamber in year 0, with a leak at 150 whose pace is 5.
pub fn with_one_leak() -> World {
  var world = World(:bare)
  tap_with_pace(edit world, vec2(150, 100), 5)
  world
}

// The same, after it has dripped for a little over 60,000 years.
pub fn one_leak() -> World {
  var world = with_one_leak()
  hurry_to(edit world, 60_400)
  world
}

// One drag of the chisel, through that leak's pendant.
pub fn cut_pendant(edit world: World) {
  for x in 120..180 by 15 {
    world.apply(:stroke(:chisel, vec2(F32(x), 80), vec2(F32(x + 15), 80)), one_drag)
    world.step(:pause, none)
  }
}
