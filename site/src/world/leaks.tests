import shading { vec2 }
import ../flow { Side }
import ../test_helpers/likeness { are_alike }
import ../test_helpers/world_steps {
  carry_out, figures, figures_in, hurry_to, leaks_of, one_drag, one_leak_at_20_000, with_one_leak,
}

test "a tap opens a leak, or chooses one that's close by" {
  var world = World(:bare)
  tap_with_pace(edit world, vec2(100.5, 90), 2)
  tap_with_pace(edit world, vec2(105.5, 90), 7)
  tap_with_pace(edit world, vec2(96.5, 20), 9)
  expect leaks_of(world) == [(100, 2), (105, 7)] and world.chosen == 100
}

test "only the chosen leak is changed or plugged" {
  var world = World(:bare)
  tap_with_pace(edit world, vec2(100, 90), 2)
  tap_with_pace(edit world, vec2(200, 90), 2)
  world.apply(:set_pace(8))
  expect leaks_of(world) == [(100, 2), (200, 8)]

  for deed in [Deed.plug, :plug, :set_pace(5)] { world.apply(deed) }
  expect leaks_of(world) == [(100, 2)] and world.chosen is none
}

test "a step past the fastest pace is no edit, and a new leak takes the pace that was left" {
  var world = World(:bare)
  for deed in [Deed.step_pace(1), :tap_roof(vec2(100, 90))] { world.apply(deed) }
  expect leaks_of(world) == [(100, 4)]

  for _ in 0..20 { world.apply(:step_pace(1), Gesture(1)) }
  world.apply(:tap_roof(vec2(200, 90)))
  expect leaks_of(world) == [(100, 9), (200, 9)] and world.history.timeline.edit_count() == 7
}

test "a tap beyond the walls opens nothing" {
  var world = World(:bare)
  tap_with_pace(edit world, vec2(each(-30, 0, 511, 1e9), 90), 2)
  expect world.cave.leaks.is_empty()
}

test "each nudge moves the chosen leak a cell, and is a change unless there's no room" {
  var world = World(:bare)
  for (x, pace) in [(8, 2), (2, 7)] { tap_with_pace(edit world, vec2(F32(x), 90), pace) }
  var places = List<Int?>()
  for side in [Side.left, :left, :right, :right, :right] {
    world.apply(:nudge_leak(side))
    places.push(world.chosen)
  }

  expect leaks_of(world) == [(8, 2), (3, 7)] and not world.upsets.has_drawn
  for _ in 0..3 {
    carry_out(edit world, :undo)
    places.push(world.chosen)
  }

  expect places == [1, 1, 2, 3, 3, 2, 1, 2] and leaks_of(world) == [(8, 2), (2, 7)]
}

test "a nudge does nothing if no leak is chosen" {
  var world = World(:bare)
  for x in [100, 200] { tap_with_pace(edit world, vec2(F32(x), 90), 2) }
  for deed in [Deed.plug, :nudge_leak(each(Side.left, Side.right))] { world.apply(deed) }
  expect leaks_of(world) == [(100, 2)] and world.chosen is none
}

// ## Dragging a leak, and what the timeline and Undo make of that

const moved_at_50_000 = (688_780, 7_060, 19_360, 715_200)

fn slide(edit world: World, places: [Int]) {
  for x in places { world.apply(:slide_leak(vec2(F32(x), 200)), one_drag) }
}

fn slide_by_cells(edit world: World, from: Int, to: Int) {
  slide(edit world, List.filled_by((to - from).abs() + 1, k => from + k * (to - from).clamp(-1, 1)))
}

fn moved_at_21_000() -> World {
  var world = with_one_leak()
  hurry_to(edit world, 21_400)
  expect figures_in(edit world, 21_000) == (285_246, 6_983, 7_771, 300_000)
  before = copy world.cave

  world.apply(:hold_leak(150))
  slide(edit world, [170, 260, 400, 350])
  expect world.cave.stone == before.stone and world.cave.drops == before.drops
  expect figures(world) == (285_246, 6_983, 7_771, 300_000)
  expect world.history.timeline.last_year == 21_000 and world.chosen == 350
  hurry_to(edit world, 50_400)
  world
}

test "a leak that's moved before it drips grows what one that was opened there would" {
  var moved = with_one_leak(), opened = World(:bare)
  moved.apply(:hold_leak(150))
  slide(edit moved, [350])
  tap_with_pace(edit opened, vec2(350, 100), 5)
  hurry_to(edit moved, 20_000)
  hurry_to(edit opened, 20_000)
  expect figures(moved) == (249_523, 9_412, 29_065, 288_000) and are_alike(moved.cave, opened.cave)
}

test "a replay moves a leak at its own moment, and the choice stays with the place" {
  var world = moved_at_21_000()
  expect figures_in(edit world, 50_000) == moved_at_50_000 and world.chosen == 350
  expect figures_in(edit world, 20_000) == one_leak_at_20_000 and world.chosen is none

  tap_with_pace(edit world, vec2(150, 100), 1)
  hurry_to(edit world, 20_992)
  expect leaks_of(world) == [(150, 5)] and world.chosen == 150
  hurry_to(edit world, 21_000)
  expect leaks_of(world) == [(350, 5)] and world.chosen is none
  hurry_to(edit world, 50_000)
  expect figures(world) == moved_at_50_000 and not world.upsets.has_drawn

  carry_out(edit world, :undo)
  expect (world.year(), world.history.timeline.last_year) == (21_000, 21_400)
  expect leaks_of(world) == [(150, 5)] and world.chosen == 150
  carry_out(edit world, :redo)
  expect leaks_of(world) == [(350, 5)] and figures(world) == moved_at_50_000
}

test "a leak that's taken away and back in one year is still chosen after a replay" {
  var world = with_one_leak()
  hurry_to(edit world, 1_000)
  for deed in [Deed.nudge_leak(:left), :nudge_leak(:right), :travel(0)] {
    carry_out(edit world, deed)
  }

  hurry_to(edit world, 2_000)
  expect world.chosen == 150
}

test "a leak waits beside a neighbor on either side, and can be carried past it" {
  var world = with_one_leak()
  tap_with_pace(edit world, vec2(200, 100), 2)
  world.apply(:hold_leak(150))
  expect world.chosen == 200

  for (from, to, place) in [(150, 203, 195), (203, 230, 230), (230, 196, 205), (196, 195, 195)] {
    slide_by_cells(edit world, from, to)
    expect leaks_of(world) == [(place, 5), (200, 2)] and world.chosen == place and world.pace == 5
  }

  carry_out(edit world, :undo)
  expect leaks_of(world) == [(150, 5), (200, 2)] and world.chosen == 150
}

test "a leak stays out of solid walls, and inside the cave" {
  var world = with_one_leak()
  world.apply(:stroke(:rock, vec2(300, 0), vec2(300, 255)))
  world.apply(:hold_leak(150))
  for (from, to, place) in [(150, -20, 1), (280, 305, 294), (305, 530, 510)] {
    slide_by_cells(edit world, from, to)
    slide(edit world, [-1_000_000, 300, 1_000_000])
    expect leaks_of(world) == [(place, 5)]
  }
}

type Column = Int where 440 <= it <= 515

test "a leak goes just where a tap could open one if it weren't there" (
  others: [Column; 4],
  wall: Column,
  targets: [Column; 8],
) {
  var without = World(:bare)
  for x in others { tap_with_pace(edit without, vec2(F32(x), 100), 2) }
  without.apply(:stroke(:rock, vec2(F32(wall), 0), vec2(F32(wall), 255)))

  var world = copy without
  tap_with_pace(edit world, vec2(150, 100), 5)
  world.apply(:hold_leak(150))
  for x in targets {
    var tapped = copy without
    tap_with_pace(edit tapped, vec2(F32(x), 100), 5)
    expected = leaks_of(if leaks_of(tapped) == leaks_of(without) { world } else { tapped })
    slide(edit world, [x])
    expect leaks_of(world) == expected
  }
}

test "a drag that never moves its leak chooses it, and is no change" {
  var world = World(:great_hall)
  world.apply(:hold_leak(258))
  slide(edit world, [258, 242, 0, 258])
  expect world.chosen == 258 and world.pace == 6
  expect not world.is_worked and not world.history.can_undo()
}

test "travel, Undo, Redo and a plug end a drag, though a leak is then where it was held" {
  var world = with_one_leak()
  tap_with_pace(edit world, vec2(300, 100), 2)
  for deed in [Deed.set_pace(3), :undo, :hold_leak(150)] { carry_out(edit world, deed) }
  deeds: List<Deed> = each(
    [:travel(0)],
    [:step_back],
    [:undo],
    [:redo],
    [:slide_leak(vec2(150, 0)), :plug, :tap_roof(vec2(150, 100))],
  )
  for deed in deeds { carry_out(edit world, deed) }
  before = copy world.cave
  slide(edit world, [170])
  expect are_alike(world.cave, before) and world.cave.leaks.any(leak => leak.x == 150)
}

test "a drag whose leak isn't there any more moves no other, and removes no years" {
  var world = moved_at_21_000()
  tap_with_pace(edit world, vec2(60, 100), 2)
  carry_out(edit world, :travel(20_000))
  is_held_in_time = each(false, true)
  if is_held_in_time { world.apply(:hold_leak(150)) }
  hurry_to(edit world, 50_400)
  tap_with_pace(edit world, vec2(60, 100), 2)
  if not is_held_in_time { world.apply(:hold_leak(150)) }

  slide(edit world, [100])
  expect leaks_of(world) == [(350, 5), (60, 2)] and world.chosen == 60
}

test "a key splits a drag only if it makes a change, and the drag keeps its own leak" {
  var world = with_one_leak()
  tap_with_pace(edit world, vec2(200, 100), 2)
  world.apply(:hold_leak(150))
  slide(edit world, [195])
  for deed in [Deed.nudge_leak(:right), :tap_roof(vec2(200, 100))] { world.apply(deed) }

  slide(edit world, [220])
  world.apply(:nudge_leak(:right))
  slide(edit world, [240, 250])

  for place in [250, 221, 220, 150] {
    expect leaks_of(world) == [(place, 5), (200, 2)] and world.chosen == place
    carry_out(edit world, :undo)
  }
}

test "a drag is kept as one edit for each move, and an endless one stays within the limit" {
  var world = World(:bare, limits: Limits { edits: 2_000 })
  tap_with_pace(edit world, vec2(150, 100), 5)
  world.apply(:hold_leak(150))
  slide(edit world, [150, 500, 500, 0, 10])
  expect world.history.timeline.edit_count() == 3

  for _ in 0..6 {
    slide_by_cells(edit world, 10, 500)
    world.step(:hurry, none)
    expect world.history.timeline.edit_count() <= 2_000
  }

  left = copy world.cave
  for deed in [Deed.travel(0), :travel(1_000)] { carry_out(edit world, deed) }
  expect are_alike(world.cave, left)
}

test "moving a leak has to wait for a jump" {
  var world = World(:great_hall)
  world.apply(:travel(23_000))
  expect not world.is_ready_for(
    each(
      Deed.hold_leak(258),
      Deed.choose_held_leak,
      Deed.slide_leak(vec2(270, 0)),
      Deed.nudge_leak(:left),
    )
  )
}
