import shading { vec2 }
import ./deeds { Deed }
import ./gesture { Gesture }
import ./test_helpers/likeness { are_alike }
import ./test_helpers/world_steps {
  carry_out, cut_at_50_000, cut_pendant, figures, figures_in, hurry_to, one_drag, one_leak,
  one_leak_at_20_000, one_leak_at_50_000,
}
import ./world { World, tap_with_pace }

// The year that's shown, and the far end.
fn years_of(world: World) -> (Int, Int) { (world.cave.year, world.history.timeline.last_year) }

test "one Undo mends a whole cut and brings back the later years, and Redo cuts again" {
  var world = one_leak()
  far_end = copy world.cave
  carry_out(edit world, :travel(50_000))
  whole = copy world.cave
  cut_pendant(edit world)

  carry_out(edit world, :undo)
  expect are_alike(world.cave, whole) and years_of(world) == (50_000, 60_400)
  carry_out(edit world, :travel(61_000))
  expect are_alike(world.cave, far_end)

  carry_out(edit world, :redo)
  expect figures(world) == cut_at_50_000 and years_of(world) == (50_000, 50_000)
  expect not world.history.can_redo()
}

test "a drag of the rate is one change, and a new change leaves nothing to redo" {
  var world = one_leak()
  carry_out(edit world, :travel(20_000))
  for pace in 6..=9 { world.apply(:set_pace(pace), one_drag) }
  hurry_to(edit world, 50_400)
  expect figures_in(edit world, 50_000) == (1_682_335, 34_037, 71_628, 1_788_000)

  carry_out(edit world, :undo)
  expect years_of(world) == (20_000, 60_400) and world.chosen_leak()?.pace == 5 and world.pace == 5
  expect figures_in(edit world, 50_000) == one_leak_at_50_000

  carry_out(edit world, :undo)
  expect years_of(world) == (0, 0) and world.cave.leaks.is_empty()
  expect not world.history.can_undo() and world.history.can_redo() and world.is_worked

  tap_with_pace(edit world, vec2(300, 100), 5)
  expect world.history.can_undo() and not world.history.can_redo()
}

test "a drag that's made as time runs is undone to where it began" {
  var world = one_leak()
  before = copy world.cave
  for x in [120, 150] {
    world.apply(:stroke(:chisel, vec2(F32(x), 80), vec2(F32(x + 30), 80)), one_drag)
    for _ in 0..20 { world.step(:hurry, none) }
  }

  carry_out(edit world, :undo)
  expect are_alike(world.cave, before) and years_of(world) == (60_400, 60_400)
}

test "a drag that begins in the air as time runs is undone to where it first met stone" {
  var world = one_leak()
  world.apply(:stroke(:chisel, vec2(90, 80), vec2(120, 80)), one_drag)
  hurry_to(edit world, 62_400)
  before = copy world.cave
  world.apply(:stroke(:chisel, vec2(120, 80), vec2(180, 80)), one_drag)
  expect world.history.timeline.marks() == [0, 63_000]

  carry_out(edit world, :undo)
  expect are_alike(world.cave, before) and years_of(world) == (62_400, 62_400)
}

test "a deed that leaves the cave as it was keeps the later years and the Redo" {
  var world = one_leak()
  for deed in [Deed.stroke(:ceiling, vec2(290, 100), vec2(310, 100)), :plug, :undo] {
    carry_out(edit world, deed)
  }

  hurry_to(edit world, 62_400)
  carry_out(edit world, :travel(61_000))
  world.apply(
    each(
      Deed.set_pace(5),
      Deed.stroke(:ceiling, vec2(295, 100), vec2(305, 100)),
      Deed.stroke(:ceiling, vec2(300, 90), vec2(300, 100)),
      Deed.stroke(:chisel, vec2(-50, 100), vec2(-5, 100)),
      Deed.stroke(:rock, vec2(100, 290), vec2(200, 290)),
    )
  )
  expect years_of(world) == (61_000, 62_400) and world.history.can_redo()
}

test "a stroke doesn't split a drag by touching only what that has just cut loose" {
  var world = one_leak()
  before = copy world.cave
  world.apply(:stroke(:chisel, vec2(120, 70), vec2(180, 70)), one_drag)
  world.apply(:stroke(:chisel, vec2(150, 90), vec2(150, 90)))
  world.apply(:stroke(:chisel, vec2(180, 70), vec2(180, 50)), one_drag)
  carry_out(edit world, :undo)
  expect are_alike(world.cave, before)
}

test "what a stroke brings down belongs to it, even if the next deed comes in the same frame" {
  var world = one_leak()
  carry_out(edit world, :travel(50_000))
  world.apply(:stroke(:chisel, vec2(120, 80), vec2(180, 80)))
  for deed in each([Deed.undo, :redo], [Deed.plug, :undo], [Deed.step_back, :step_forward]) {
    carry_out(edit world, deed)
  }

  expect figures(world) == cut_at_50_000
}

test "time that runs between an Undo and its Redo isn't there after the next Undo" {
  var world = World(:bare)
  hurry_to(edit world, 2_000)
  tap_with_pace(edit world, vec2(150, 100), 5)
  hurry_to(edit world, 3_000)

  carry_out(edit world, :undo)
  hurry_to(edit world, 12_000)
  carry_out(edit world, :redo)
  expect years_of(world) == (3_000, 3_000) and world.chosen == 150
  carry_out(edit world, :undo)
  expect years_of(world) == (2_000, 2_000) and world.chosen is none
}

test "fifty changes can be undone, and all redone" {
  var world = World(:bare)
  for k in 0..60 {
    tap_with_pace(edit world, vec2(F32(20 + 6 * k), 100), 1)
    world.step(:watch, none)
  }

  latest = copy world.cave
  for _ in 0..50 { carry_out(edit world, :undo) }
  expect world.cave.leaks.size == 10 and years_of(world) == (80, 80)
  for _ in 0..50 { carry_out(edit world, :redo) }
  expect are_alike(world.cave, latest)
}

// ## Limits

test "after 600,000 years the Great Hall still has the latest 500,000" {
  set_time_limit(5m)
  var world = World(:great_hall)
  hurry_to(edit world, 604_400)
  left = copy world.cave
  expect world.history.bytes() < 110e6

  expect figures_in(edit world, 120_000) == (20_290_182, 145_610, 1_963_408, 22_399_200)
  carry_out(edit world, :travel(0))
  expect years_of(world) == (104_000, 604_400)
  carry_out(edit world, :travel(605_000))
  expect are_alike(world.cave, left)
}

test "a change is forgotten with its years, but a later one can still be undone" {
  set_time_limit(5m)
  var world = World(:bare)
  tap_with_pace(edit world, vec2(150, 100), 1)
  hurry_to(edit world, 30_000)
  before_plug = copy world.cave
  world.apply(:plug)
  hurry_to(edit world, 530_000)
  expect world.history.timeline.marks() == [30_000]

  carry_out(edit world, :undo)
  expect are_alike(world.cave, before_plug) and not world.history.can_undo()
}

test "Redo still works after time has run far past its years" {
  set_time_limit(5m)
  var world = World(:bare)
  tap_with_pace(edit world, vec2(150, 100), 5)
  hurry_to(edit world, 21_000)
  left = copy world.cave

  carry_out(edit world, :undo)
  hurry_to(edit world, 800_000)
  expect world.history.timeline.first_year() == 300_000 and world.history.bytes() < 110e6
  carry_out(edit world, :redo)
  expect are_alike(world.cave, left) and world.history.timeline.first_year() == 0
  expect figures_in(edit world, 20_000) == one_leak_at_20_000
}

test "fifty changes that each remove many years stay within the limit, and can all be undone" {
  set_time_limit(5m)
  var world = one_leak()
  first = copy world.cave
  for k in 0..50 {
    carry_out(edit world, :travel(60_000 - 1_000 * k))
    world.apply(:set_pace(1 + k % 2))
    hurry_to(edit world, 60_400)
    expect world.history.bytes() <= 220e6
  }

  expect world.history.bytes() > 210e6
  for _ in 0..50 {
    carry_out(edit world, :undo)
    expect world.history.bytes() <= 220e6
  }

  carry_out(edit world, :travel(61_000))
  expect are_alike(world.cave, first)
}

test "endless drawing stays within the limit, in one year or on many branches" {
  set_time_limit(5m)
  goes_back = each(false, true)
  var world = World(:bare, limits: Limits { edits: 2_000 })
  hurry_to(edit world, 20_000)
  for drag in 0..12 {
    if goes_back { carry_out(edit world, :step_back) }
    for x in 0..400 {
      at = vec2(F32(x), F32(100 + 9 * drag))
      world.apply(:stroke(:rock, at, at), Gesture(drag))
    }

    expect world.history.timeline.edit_count() + world.history.edits_set_aside() <= 2_010
  }

  expect (world.history.timeline.first_year() == 0) == goes_back
  drawn = copy world.cave
  for deed in [Deed.undo, :travel(0), :redo, :travel(0), :travel(20_000)] {
    carry_out(edit world, deed)
  }

  expect are_alike(world.cave, drawn)
}
