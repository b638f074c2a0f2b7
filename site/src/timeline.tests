import shading { vec2 }
import ./chambers { Chamber }
import ./deeds { Deed }
import ./survey { Survey }
import ./test_helpers/likeness { are_alike }
import ./test_helpers/world_steps {
  carry_out, cut_at_50_000, cut_pendant, figures, figures_in, finish, hurry_to, one_drag, one_leak,
  one_leak_at_20_000, one_leak_at_50_000,
}
import ./world { World, tap_with_pace }

test "the Great Hall goes back to year 0, and on to the cave that was left" {
  set_time_limit(5m)
  var world = World(:great_hall)
  hurry_to(edit world, 120_400)
  left = copy world.cave

  for (year, columns, expected) in [
    (100_000, 2, (17_275_838, 134_759, 1_263_803, 18_674_400)),
    (0, 0, (0, 0, 0, 0)),
    (99_000, 1, (17_122_514, 115_465, 1_232_421, 18_470_400)),
    (120_000, 4, (20_290_182, 145_610, 1_963_408, 22_399_200)),
    (60_000, 0, (10_627_586, 113_522, 469_292, 11_210_400)),
  ] {
    expect figures_in(edit world, year) == expected
    expect Survey.of(world.cave).columns == columns and world.cave.leaks.size == 18
  }

  carry_out(edit world, :travel(121_000))
  expect are_alike(world.cave, left)
    and not world.is_worked
    and world.history.timeline.marks() == []
}

test "a year is shown after its changes, and a change in the past ends the timeline" {
  var world = one_leak()
  expect figures_in(edit world, 0) == (0, 0, 0, 0) and world.cave.leaks.size == 1
  expect figures_in(edit world, 20_000) == one_leak_at_20_000
  expect figures_in(edit world, 50_000) == one_leak_at_50_000
    and world.history.timeline.last_year == 60_400

  cut_pendant(edit world)
  expect figures(world) == cut_at_50_000 and world.history.timeline.last_year == 50_000
  expect world.history.timeline.marks() == [0, 50_000]
}

test "a replay makes a cut again at its own moment, and carries on past the far end" {
  var world = one_leak()
  whole_at_49_000 = figures_in(edit world, 49_000)
  carry_out(edit world, :travel(50_000))
  cut_pendant(edit world)
  hurry_to(edit world, 60_400)

  cut_at_60_000 = (697_995, 8_266, 152_939, 859_200)
  expect figures_in(edit world, 49_000) == whole_at_49_000
  expect figures_in(edit world, 50_000) == cut_at_50_000
  expect figures_in(edit world, 60_000) == cut_at_60_000

  carry_out(edit world, :travel(20_000))
  hurry_to(edit world, 49_992)
  expect world.cave.drained == 7_771
  hurry_to(edit world, 50_000)
  expect figures(world) == cut_at_50_000 and not world.spray.chips.is_empty()
  hurry_to(edit world, 60_000)
  expect figures(world) == cut_at_60_000 and world.history.timeline.last_year == 60_400
  hurry_to(edit world, 62_000)
  expect world.history.timeline.last_year == 62_000
}

test "a leak isn't chosen in a year that hasn't got it, and choosing another loses nothing" {
  var world = one_leak()
  carry_out(edit world, :travel(50_000))
  tap_with_pace(edit world, vec2(300, 100), 3)
  carry_out(edit world, :travel(20_000))
  expect world.chosen is none and world.cave.leaks.size == 1

  for deed in [Deed.set_pace(9), :plug, :tap_roof(vec2(150, 50))] { world.apply(deed) }
  expect world.chosen_leak()?.pace == 5 and world.history.timeline.last_year == 50_000
  carry_out(edit world, :travel(50_000))
  expect world.cave.leaks.map(leak => leak.x) == [150, 300] and world.chosen == 150

  // A replay plugs it.
  world.apply(:plug)
  carry_out(edit world, :step_back)
  tap_with_pace(edit world, vec2(150, 50), 9)
  hurry_to(edit world, 50_000)
  expect world.chosen is none
}

test "steps go by whole thousands, stop at both ends, and count from where a jump is heading" {
  var world = World(:bare)
  hurry_to(edit world, 2_400)
  (back, forward) = (Deed.step_back, Deed.step_forward)
  var years = List<Int>()
  for deed in [back, back, back, back, forward, forward, forward, forward] {
    world.apply(deed)
    years.push(world.year())
  }

  expect years == [2_000, 1_000, 0, 0, 1_000, 2_000, 2_400, 2_400]
}

test "during a jump the old cave is shown, time stands still, and changes have to wait" {
  var world = World(:great_hall)
  world.apply(:travel(23_000))
  world.catch_up()
  world.step(:hurry, none)
  expect world.is_busy() and world.cave.year == 60_000 and not world.is_ready_for(:plug)

  finish(edit world)
  expect world.cave.year == 23_000 and world.is_ready_for(:plug)
}

test "a replay spreads a year's many edits over several frames, and makes them all before going on" {
  var world = World(:bare)
  hurry_to(edit world, 80)
  for x in 0..600 {
    world.apply(:stroke(:rock, vec2(F32(x), 150), vec2(F32(x), 151)), one_drag)
  }

  world.step(:pause, none)
  built = copy world.cave

  carry_out(edit world, :travel(0))
  for _ in 0..2 { world.step(:hurry, none) }
  expect world.is_busy() and world.year() == 80
  finish(edit world)
  expect are_alike(world.cave, built)
}

test "a checkpoint that's dropped for lack of memory isn't taken again at every turn" {
  cave = Chamber.bare.build(1)
  var timeline = Timeline(cave), position = Position {}, taken = 0
  for turn in 0..2_000 {
    position = if turn % 3 == 0 { position.after_edit() } else { position.after_tick() }
    if timeline.reach(position, cave) { taken += 1 }
    var excess_bytes = 1e9
    timeline.thin(edit excess_bytes)
  }

  expect taken == 4
}
