// The page's state: what the visitor has chosen, and the loop that carries it to the world.
import browser
import gpu
import graphics
import router
import shading { Vec2, vec2 }
import extra/gestures
import widgets/dialog
import ./chambers { Chamber }
import ./deeds { Deed }
import ./dial { Dial }
import ./flow { Side }
import ./framing { Area, Framing, scene_size }
import ./gesture { Gesture }
import ./leak { mouth }
import ./leak_marks { leak_marked_near }
import ./news
import ./pace { Pace, stepped }
import ./picture
import ./stone { Cell }
import ./survey { Survey }
import ./tools { Tool }
import ./world { Speed, World, first_pace, step_seconds }

const milliseconds_between_surveys = 190.0
const cells_per_key_press: F32 = 6
const milestone_years = 100_000

// A jump gets this much of each frame.
const most_legs_per_frame = 10
const longest_catching_up = 40ms

pub var has_gpu: Bool? = none
pub var survey: Survey? = none
pub var dial = Dial {}
pub var marks: List<Int> = []
pub var speed = Speed.watch
pub var tool = Tool.leak
pub var pace: Pace = first_pace
pub var has_chosen_leak = false
pub var can_undo = false
pub var can_redo = false

var is_worked = false
var framing = Framing()
var fingers = gestures.Pointers()
var pointer: Vec2? = none

pub live is_narrow = @framing.is_narrow()

// Where the lamp was last drawn.
var lamp = Vec2.zero()

// Where the leaks that were last drawn come out of the roof.
var mouths: List<Cell> = []

// What a press on the cave has hold of. `end` is how far a stroke has got.
type Grip = leak_mark(Gesture) | stroke(gesture: Gesture, end: Vec2)

// A drag that has hold of nothing moves the view.
var grip: Grip? = none

// The gesture that began last, and those that are under way on the slider and the keys.
var latest_gesture = Gesture(0)
var on_slider: Gesture? = none
var on_keys = Map<Text, Gesture>()

// What the visitor has done that the world hasn't had yet.
var deeds: List<(Deed, Gesture?)> = []

// ## The loop

// A browser may take its GPU away, as after a long sleep, and then have none for a while.
task find_gpu {
  loop {
    @has_gpu = await gpu.start()
    if @has_gpu == true {
      await gpu.lost()
      @has_gpu = none
    }

    await sleep(2s)
  }
}

// The world keeps nothing on the GPU, so the cave outlives it.
pub fn play(canvas: HTMLCanvasElement) {
  var world = World(:great_hall)
  var last_frame = await Window.next_frame(), unspent = step_seconds / 4.0
  var last_survey = last_frame
  loop {
    now = await Window.next_frame()
    @framing.resize(F64(canvas.client_width), F64(canvas.client_height))
    was_awaited = world.is_busy() or not @deeds.is_empty()
    carry_out_deeds(edit world)

    // A replay's news is told from the year that it starts in.
    if world.upsets.has_jumped { report(edit world) }

    // Steps are all the same length. A hidden tab gets no frames, so the gap is limited.
    unspent = min(unspent + (now - last_frame) / 1000.0, 6.25 * step_seconds)
    last_frame = now
    while unspent >= step_seconds {
      world.step(@speed, @pointer)
      unspent -= step_seconds
    }

    follow(world)
    is_survey_due = @survey is none or now - last_survey > milliseconds_between_surveys

    // Drawing the slider again at every frame would slow a hurry.
    if was_awaited or is_survey_due { turn_dial(world) }
    if is_survey_due {
      report(edit world)
      last_survey = now
    }

    if @has_gpu == true {
      graphics.resize_to_display(canvas, most_pixels: 2_500_000)
      picture.draw(world, @framing.camera(), areas_under_plaque(), canvas)
    }
  }
}

fn areas_under_plaque() -> List<Area> {
  [".plaque > div", ".plaque > dl"].filter_map(selector => {
    box = (try document.query_selector(selector)).get_bounding_client_rect()
    Area {
      top_left: @framing.place_at(box.left, box.top),
      bottom_right: @framing.place_at(box.right, box.bottom),
    }
  })
}

// A deed that has to wait for a jump holds up those behind it.
fn carry_out_deeds(edit world: World) {
  started = Clock.monotonic()
  for _ in 0..most_legs_per_frame {
    for (deed, gesture) in replace(edit @deeds, []) {
      if @deeds.is_empty() and world.is_ready_for(deed) {
        world.apply(deed, gesture)
      } else {
        send(deed, gesture)
      }
    }

    if not world.is_busy() or Clock.monotonic() - started > longest_catching_up { return }
    world.catch_up()
  }
}

fn follow(world: World) {
  (@lamp, @is_worked) = (world.lamp.place, world.is_worked)
  (@can_undo, @can_redo) = (world.history.can_undo(), world.history.can_redo())
  @mouths = world.cave.leaks.filter_map(leak => mouth(world.cave.stone, leak.x))

  // A slider stays where it was put until the world has heard of that.
  if @deeds.is_empty() {
    (@has_chosen_leak, @pace) = (world.chosen is not none, world.pace)
  }
}

fn turn_dial(world: World) {
  if @deeds.is_empty() { @dial = Dial.of(world) } else { @dial.is_busy = world.is_busy() }
}

fn report(edit world: World) {
  (latest, upsets) = (Survey.of(world.cave), world.take_upsets())
  @marks = world.history.timeline.marks()
  earlier = replace(edit @survey, latest) else return
  if upsets.has_jumped or world.is_jumping() { return }

  // A stroke can add to the count of columns too, as by splitting one.
  if latest.columns > earlier.columns and not upsets.has_drawn {
    news.announce("A column has closed. Water runs down its side now.")
  }

  milestone = latest.year / milestone_years * milestone_years
  if milestone > earlier.year {
    news.announce("The cave is {milestone.with_commas()} years old.")
  }
}

fn send(deed: Deed, gesture: Gesture?) { @deeds.push((deed, gesture)) }

fn begin_gesture() -> Gesture {
  @latest_gesture = Gesture(Int(@latest_gesture).saturating_add(1))
  @latest_gesture
}

// ## The controls

pub fn set_speed(wanted: Speed) { @speed = wanted }

pub fn pick_up(wanted: Tool) { @tool = wanted }

pub fn slide_pace(wanted: Pace) {
  @pace = wanted
  send(:set_pace(wanted), @on_slider)
}

pub fn grip_slider() { @on_slider = begin_gesture() }

pub fn let_go_of_slider() { @on_slider = none }

pub fn plug_leak(gesture: Gesture? = none) { send(:plug, gesture) }

pub fn travel(year: Int) {
  @dial.year = Size.of(year) else panic("the slider has no years before 0")
  jump(:travel(year))
}

pub fn step_back() { jump(:step_back) }

pub fn step_forward() { jump(:step_forward) }

// A deed that's still waiting may give these something to do.
pub fn undo() {
  if @can_undo or not @deeds.is_empty() { jump(:undo) }
}

pub fn redo() {
  if @can_redo or @deeds.any(((deed, _)) => deed == :undo) { jump(:redo) }
}

// The news wasn't meant for that year.
fn jump(deed: Deed) {
  news.clear()
  drop_stroke()
  @speed = :pause
  send(deed, begin_gesture())
}

// ## Leaving

const leaving_question = "Leave this cave?"

pub action enter(chamber: Chamber) {
  skip if running

  if @is_worked {
    is_sure = await dialog.confirm(
      leaving_question,
      detail: "What you've made here will be lost.",
      accept: "Leave",
      decline: "Stay",
      is_destructive: true,
    )
    if not is_sure { return }
  }

  // Any deeds that are waiting for a jump were meant for the old cave.
  @deeds = [(:enter(chamber), none), (:set_pace(@pace), none)]
  @survey = none
  news.clear()
}

task ask_before_reloading {
  run while @is_worked

  await router.ask_before_leaving(leaving_question)
}

// ## The keyboard

// Returns the gesture that the key begins or repeats. Shift may change its case meanwhile.
pub fn press_key(event: KeyEvent) -> Gesture {
  name = event.key.lower_ascii()
  if event.repeat and @on_keys.get(name) is some(held) { return held }
  gesture = begin_gesture()
  @on_keys[name] = gesture
  gesture
}

pub fn lift_key(event: KeyEvent) { _ = @on_keys.swap_remove(event.key.lower_ascii()) }

pub fn carry_lamp(right: Int, down: Int) {
  moved = lamp_place() + vec2(F32(right), F32(down)) * key_step()
  hold_lamp(moved.max(Vec2.zero()).min(scene_size))
}

pub fn zoom_at_lamp(scale: F64) {
  @framing.zoom_about(lamp_place(), scale)
  hold_lamp(lamp_place())
}

// A stroke is as long as a key moves the lamp, so that one joins up with the next.
pub fn use_tool_at_lamp(gesture: Gesture) {
  (at, half) = (lamp_place(), vec2(key_step() / 2, 0))
  hold_lamp(at)
  send(if @tool == :leak { :tap_roof(at) } else { :stroke(@tool, at - half, at + half) }, gesture)
}

// The slider moves at once, but only the world knows which leak will be chosen when it hears this.
pub fn nudge_pace(by: i8, gesture: Gesture) {
  @pace = stepped(@pace, by)
  send(:step_pace(by), gesture)
}

pub fn nudge_leak(side: Side, gesture: Gesture) { send(:nudge_leak(side), gesture) }

fn hold_lamp(at: Vec2) {
  @pointer = at
  @framing.bring_into_view(at)
}

// Steps are finer in a closer view, down to a single cell.
fn key_step() -> F32 { cells_per_key_press / F32(@framing.magnification()) }

// Someone who hasn't pointed anywhere takes up the lamp where it has strolled to.
fn lamp_place() -> Vec2 { @pointer else @lamp }

// ## The pointer

pub fn press(event: PointerEvent) {
  if event.button != 0 { return }
  @fingers.press(event)
  at = @framing.place_at(event.x, event.y)
  @pointer = at

  // A second finger makes it a pinch.
  @grip = if @fingers.count() == 1 { take_hold(at) } else { none }
}

fn take_hold(at: Vec2) -> Grip? {
  if @tool != :leak { return :stroke(begin_gesture(), at) }
  x = try leak_marked_near(at, @mouths, areas_under_plaque())
  gesture = begin_gesture()
  send(:hold_leak(x), gesture)
  :leak_mark(gesture)
}

pub fn move(event: PointerEvent) {
  if @fingers.move(event) is some(motion) {
    at = @framing.place_at(event.x, event.y)
    match @grip {
      some(:leak_mark(gesture)) => send(:slide_leak(at), gesture)
      some(:stroke(_, _)) => extend_stroke(at)
      none => @framing.follow(motion)
    }
  }

  @pointer = @framing.place_at(event.x, event.y)
}

pub fn lift(event: PointerEvent) {
  at = @framing.place_at(event.x, event.y)
  if @fingers.lift(event) { send_tap(at) }
  extend_stroke(at)
  @grip = none
}

// A tap on a mark took its leak as it went down, so it keeps that gesture, and a jump since then
// has ended it. Any other is aimed only now, at the cave that's showing, so it needs none.
fn send_tap(at: Vec2) {
  if @grip is some(:leak_mark(gesture)) {
    send(:choose_held_leak, gesture)
  } else if @tool == :leak {
    send(:tap_roof(at), none)
  }
}

pub fn cancel(event: PointerEvent) {
  @fingers.cancel(event)
  @grip = none
}

fn extend_stroke(to: Vec2) {
  some(:stroke(gesture, from)) = copy @grip else return
  send(:stroke(@tool, from, to), gesture)
  @grip = :stroke(gesture, to)
}

// The rest of its drag then moves the view.
fn drop_stroke() {
  if @grip is some(:stroke(_, _)) { @grip = none }
}

pub fn turn_wheel(event: PointerEvent) {
  @framing.follow(gestures.wheel(event, always_zooms: true))
  @pointer = @framing.place_at(event.x, event.y)
}
