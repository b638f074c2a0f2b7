// Compares the world with a slow, plain model of the timeline and Undo, which copies its whole log
// for each change and grows each year's cave from scratch.
import shading { vec2 }
import ./cave { Cave }
import ./chambers { Chamber }
import ./flow { Side }
import ./gesture { Gesture }
import ./history { Limits }
import ./pace { Pace }
import ./sculpting
import ./stone { Cell }
import ./test_helpers/likeness { are_alike }
import ./test_helpers/world_steps { finish, hurry_to }
import ./tools { Tool }
import ./world { Speed, World, tap_with_pace }

type Spot = Int where 0 <= it <= 2
type Column = Int where 144 <= it <= 180
type Blade = Tool where it != :leak
type Steps = Int where 0 <= it <= 90
type Millennium = Int where 0 <= it <= 16

// A drag has two moves, and time may run between them.
type Action =
  | run(Steps)
  | travel(Millennium)
  | step_back
  | undo
  | redo
  | tap(Spot, Pace)
  | plug
  | drag_rate(Pace, Pace, Speed)
  | drag_tool(Blade, Spot, Speed)
  | drag_leak(Spot, Column, Column, Speed)
  | nudge(Side)

fn x_of(spot: Spot) -> Int { 150 + 12 * spot }

fn nearest(places: [Int], spot: Spot) -> Int? {
  places.sorted().min_by(x => (x - x_of(spot)).abs())
}

// ## The model

type Act =
  | leak(x: Int, pace: Pace)
  | plug(x: Int)
  | move(x: Int, to: Int)
  | stroke(tool: Blade, from_x: Int)

data State { log: List<(Int, Act)> = [], year: Int = 0, last_year: Int = 0, chosen: Int? = none }

// `has_begun` says that the action which is under way has made a change.
data Model {
  now: State = State {},
  undos: List<State> = [],
  redos: List<(State, State)> = [],
  has_begun: Bool = false,
}

fn Act.make(self, edit cave: Cave) {
  match self {
    :leak(x, pace) => cave.set_leak(x, pace)
    :plug(x) => cave.plug_leak(x)
    :move(x, to) => cave.move_leak(x, to)
    :stroke(tool, x) => {
      (from, to) = (Cell { x, y: 68 }, Cell { x: x + 8, y: 68 })
      if tool == :ceiling {
        sculpting.draw_ceiling(edit cave, from, to)
      } else {
        sculpting.brush(edit cave, from, to, if tool == :rock { :bedrock } else { :air })
      }

      _ = sculpting.crumble_loose(edit cave)
    }
  }
}

fn State.cave(self) -> Cave {
  var cave = Chamber.bare.build(1)
  for (year, act) in @log {
    if year > @year { break }
    while cave.year < year { cave.tick() }
    act.make(edit cave)
  }

  while cave.year < @year { cave.tick() }
  cave
}

// Where the leaks are.
fn State.places(self) -> List<Int> {
  var places = List<Int>()
  for (year, act) in @log {
    if year > @year { break }
    if act is :leak(x, _) | :plug(x) | :move(x, _) { places.retain(other => other != x) }
    if act is :leak(x, _) | :move(_, x) { places.push(x) }
  }

  places
}

fn State.go_to(edit self, year: Int) {
  @year = year.clamp(0, @last_year)
  if @chosen is some(x) and not @places().has(x) { @chosen = none }
}

fn State.run(edit self, years: Int) {
  goal = @year + years
  @last_year = max(@last_year, goal)
  for (year, _) in copy @log {
    if @year < year <= goal { @go_to(year) }
  }

  @year = goal
}

fn State.is_altered_by(self, act: Act) -> Bool {
  var cave = @cave()
  (stone, leaks) = (copy cave.stone, cave.leaks.map(leak => (leak.x, leak.pace)))
  act.make(edit cave)
  cave.stone != stone or cave.leaks.map(leak => (leak.x, leak.pace)) != leaks
}

// A change begins with the first of a gesture's acts that alters the cave.
fn Model.act(edit self, act: Act) {
  if not @now.is_altered_by(act) { return }
  year = copy @now.year
  if not replace(edit @has_begun, true) {
    @undos.push(@now)
    @redos.clear()
    @now.log.retain(entry => entry.0 <= year)
    @now.last_year = year
  }

  @now.log.push((year, act))
}

// Takes the chosen leak to each target that has room, and `years` pass after each try.
fn Model.move_chosen(edit self, targets: [Int], years: Int) {
  for to in targets {
    if copy @now.chosen is some(x)
        and to != x
        and @now.places().all(other => other == x or (other - to).abs() > 4) {
      @act(:move(x, to))
      @now.chosen = to
    }

    @now.run(years)
  }
}

fn Model.carry_out(edit self, action: Action) {
  @has_begun = false
  match action {
    :run(steps) => @now.run(80 * steps)
    :travel(millennium) => @now.go_to(1_000 * millennium)
    :step_back => @now.go_to((@now.year - 1) / 1_000 * 1_000)
    :undo => if @undos.pop() is some(before) { @redos.push((before, replace(edit @now, before))) }
    :redo => if @redos.pop() is some((before, after)) {
      @undos.push(before)
      @now = after
    }
    :tap(spot, pace) => {
      close = nearest(@now.places().filter(x => (x - x_of(spot)).abs() <= 4), spot)
      if close is none { @act(:leak(x_of(spot), pace)) }
      @now.chosen = close else x_of(spot)
    }
    :plug => if copy @now.chosen is some(x) {
      @act(:plug(x))
      @now.chosen = none
    }
    :drag_rate(first, second, speed) => for pace in [first, second] {
      if copy @now.chosen is some(x) { @act(:leak(x, pace)) }
      @now.run(8 * speed.ticks_per_step)
    }
    :drag_tool(tool, spot, speed) => for x in [x_of(spot) - 8, x_of(spot)] {
      @act(:stroke(tool, x))
      @now.run(8 * speed.ticks_per_step)
    }
    :drag_leak(spot, first, second, speed) => if nearest(@now.places(), spot) is some(x) {
      @now.chosen = x
      @move_chosen([first, second], 8 * speed.ticks_per_step)
    }
    :nudge(side) => if copy @now.chosen is some(x) { @move_chosen([x + side.sign], 0) }
  }
}

// ## The real thing

// A jump is left unfinished unless the action has to wait for it.
fn carry_out(edit world: World, action: Action, gesture: Gesture) {
  if action is not :travel(_) | :step_back | :undo | :redo { finish(edit world) }
  match action {
    :run(steps) => for _ in 0..steps { step(edit world, :hurry) }
    :travel(millennium) => world.apply(:travel(1_000 * millennium), gesture)
    :step_back => world.apply(:step_back, gesture)
    :undo => world.apply(:undo, gesture)
    :redo => world.apply(:redo, gesture)
    :tap(spot, pace) => tap_with_pace(edit world, vec2(F32(x_of(spot)), 100), pace, gesture)
    :plug => world.apply(:plug, gesture)
    :drag_rate(first, second, speed) => for pace in [first, second] {
      world.apply(:set_pace(pace), gesture)
      step(edit world, speed)
    }
    :drag_tool(tool, spot, speed) => for x in [x_of(spot) - 8, x_of(spot)] {
      world.apply(:stroke(tool, vec2(F32(x), 68), vec2(F32(x + 8), 68)), gesture)
      step(edit world, speed)
    }
    :drag_leak(spot, first, second, speed) => {
      if nearest(world.cave.leaks.map(leak => Int(leak.x)), spot) is some(x) {
        world.apply(:hold_leak(x), gesture)
        for to in [first, second] {
          world.apply(:slide_leak(vec2(F32(to), 100)), gesture)
          step(edit world, speed)
        }
      }
    }
    :nudge(side) => world.apply(:nudge_leak(side), gesture)
  }

  world.catch_up()
}

// A replayed edit may cut a step short, so the rest is made up.
fn step(edit world: World, speed: Speed) {
  goal = world.year() + 8 * speed.ticks_per_step
  world.step(speed, none)
  finish(edit world)
  hurry_to(edit world, goal)
}

test "any travel, undoing and speeds leave the cave that the changes alone would grow" (
  actions: [Action; 20],
  is_short_of_memory: Bool,
) {
  set_time_limit(10m)
  var world =
    World(:bare, limits: if is_short_of_memory { Limits { bytes: 2e6 } } else { Limits {} })
  var model = Model {}
  opening: List<Action> = [:tap(1, 4), :run(90)]
  for k, action in opening + actions[..] {
    carry_out(edit world, action, Gesture(k))
    model.carry_out(action)
    expect (world.year(), world.history.timeline.last_year) == (model.now.year, model.now.last_year)
    expect world.history.can_undo() == not model.undos.is_empty()
    expect world.history.can_redo() == not model.redos.is_empty()

    // Whether a leak stays chosen depends on which years were shown.
    if world.is_jumping() and model.now.chosen != world.chosen { finish(edit world) }
    if not world.is_busy() {
      expect are_alike(world.cave, model.now.cave()) and world.chosen == model.now.chosen
    }
  }
}
