// The page's state: what the visitor has chosen, and the loop that carries it to the world.
import browser
import gpu
import graphics
import router
import widgets/dialog
import ./chambers { Chamber }
import ./deed_queue { begin_gesture, send }
import ./deeds { Deed }
import ./dial { Dial }
import ./gesture { Gesture }
import ./hand
import ./news
import ./pace { Pace, stepped }
import ./picture
import ./plaque
import ./pointer
import ./survey { Survey }
import ./viewpoint
import ./world { Speed, World, first_pace, step_seconds }

const milliseconds_between_surveys = 190.0
const milestone_years = 100_000

pub var has_gpu: Bool? = none
pub var survey: Survey? = none
pub var dial = Dial {}
pub var marks: List<Int> = []
pub var speed = Speed.watch
pub var pace: Pace = first_pace
pub var has_chosen_leak = false
pub var can_undo = false
pub var can_redo = false

var is_worked = false
var on_slider: Gesture? = none

// ## The loop

// A browser may take its GPU away, as after a long sleep, and then have none for a while.
task find_gpu {
  loop {
    @has_gpu = await gpu.start()
    if @has_gpu == true {
      await gpu.lost()
      @has_gpu = none
    }

    await sleep(2s)
  }
}

// The world keeps nothing on the GPU, so the cave outlives it.
pub fn play(canvas: HTMLCanvasElement) {
  var world = World(:great_hall)
  var last_frame = await Window.next_frame(), unspent = step_seconds / 4.0
  var last_survey = last_frame
  loop {
    now = await Window.next_frame()
    viewpoint.resize(F64(canvas.client_width), F64(canvas.client_height))
    was_awaited = world.is_busy() or not deed_queue.is_empty()
    deed_queue.carry_out(edit world)

    // A replay's news is told from the year that it starts in.
    if world.upsets.has_jumped { report(edit world) }

    // Steps are all the same length. A hidden tab gets no frames, so the gap is limited.
    unspent = min(unspent + (now - last_frame) / 1000.0, 6.25 * step_seconds)
    last_frame = now
    while unspent >= step_seconds {
      world.step(@speed, hand.aim)
      unspent -= step_seconds
    }

    follow(world)
    is_survey_due = @survey is none or now - last_survey > milliseconds_between_surveys

    // Drawing the slider again at every frame would slow a hurry.
    if was_awaited or is_survey_due { turn_dial(world) }
    if is_survey_due {
      report(edit world)
      last_survey = now
    }

    if @has_gpu == true {
      graphics.resize_to_display(canvas, most_pixels: 2_500_000)
      picture.draw(world, viewpoint.framing.camera(), plaque.areas_covered(), canvas)
    }
  }
}

fn follow(world: World) {
  hand.copy_lamp_place(world)
  pointer.copy_leak_mouths(world)
  @is_worked = world.is_worked
  (@can_undo, @can_redo) = (world.history.can_undo(), world.history.can_redo())

  // A slider stays where it was put until the world has heard of that.
  if deed_queue.is_empty() {
    (@has_chosen_leak, @pace) = (world.chosen is not none, world.pace)
  }
}

fn turn_dial(world: World) {
  if deed_queue.is_empty() { @dial = Dial.of(world) } else { @dial.is_busy = world.is_busy() }
}

fn report(edit world: World) {
  (latest, upsets) = (Survey.of(world.cave), world.take_upsets())
  @marks = world.history.timeline.marks()
  earlier = replace(edit @survey, latest) else return
  if upsets.has_jumped or world.is_jumping() { return }

  // A stroke can add to the count of columns too, as by splitting one.
  if latest.columns > earlier.columns and not upsets.has_drawn {
    news.announce("A column has closed. Water runs down its side now.")
  }

  milestone = latest.year / milestone_years * milestone_years
  if milestone > earlier.year {
    news.announce("The cave is {milestone.with_commas()} years old.")
  }
}

// ## The controls

pub fn set_speed(wanted: Speed) { @speed = wanted }

pub fn slide_pace(wanted: Pace) {
  @pace = wanted
  send(:set_pace(wanted), @on_slider)
}

// The slider moves at once, but only the world knows which leak will be chosen when it hears this.
pub fn step_pace(steps: i8, gesture: Gesture) {
  @pace = stepped(@pace, steps)
  send(:step_pace(steps), gesture)
}

pub fn grip_slider() { @on_slider = begin_gesture() }

pub fn let_go_of_slider() { @on_slider = none }

pub fn plug_leak(gesture: Gesture? = none) { send(:plug, gesture) }

pub fn travel(year: Int) {
  @dial.year = Size.of(year) else panic("the slider has no years before 0")
  jump(:travel(year))
}

pub fn step_back() { jump(:step_back) }

pub fn step_forward() { jump(:step_forward) }

// A deed that's still waiting may give these something to do.
pub fn undo() {
  if @can_undo or not deed_queue.is_empty() { jump(:undo) }
}

pub fn redo() {
  if @can_redo or deed_queue.has(:undo) { jump(:redo) }
}

// The news wasn't meant for that year.
fn jump(deed: Deed) {
  news.clear()
  pointer.drop_stroke()
  @speed = :pause
  send(deed, begin_gesture())
}

// ## Leaving

const leaving_question = "Leave this cave?"

pub action enter(chamber: Chamber) {
  skip if running

  if @is_worked {
    is_sure = await dialog.confirm(
      leaving_question,
      detail: "What you've made here will be lost.",
      accept: "Leave",
      decline: "Stay",
      is_destructive: true,
    )
    if not is_sure { return }
  }

  // Any deeds that are waiting for a jump were meant for the old cave.
  deed_queue.clear()
  send(:enter(chamber), none)
  send(:set_pace(@pace), none)
  @survey = none
  news.clear()
}

task ask_before_reloading {
  run while @is_worked

  await router.ask_before_leaving(leaving_question)
}
