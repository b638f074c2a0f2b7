// The page's loop. In each frame it hands the world the visitor's deeds, steps it, has each part of
// the page copy what it needs, and draws it.
import browser
import gpu
import graphics
import ./deed_queue
import ./hand
import ./leak_controls
import ./leaving
import ./news
import ./picture
import ./plaque
import ./pointer
import ./survey { Survey }
import ./time_controls
import ./viewpoint
import ./world { World, step_seconds }

const milliseconds_between_surveys = 190.0

pub var has_gpu: Bool? = none

// A browser may take its GPU away, as after a long sleep, and then have none for a while.
task find_gpu {
  loop {
    @has_gpu = await gpu.start()
    if @has_gpu == true {
      await gpu.lost()
      @has_gpu = none
    }

    await sleep(2s)
  }
}

// The world keeps nothing on the GPU, so the cave outlives it.
pub fn play(canvas: HTMLCanvasElement) {
  var world = World(:great_hall)
  var last_frame = await Window.next_frame(), unspent = step_seconds / 4.0
  var last_survey = last_frame
  loop {
    now = await Window.next_frame()
    viewpoint.resize(F64(canvas.client_width), F64(canvas.client_height))
    was_awaited = world.is_busy() or not deed_queue.is_empty()
    deed_queue.carry_out(edit world)

    // A replay's news is told from the year that it starts in.
    if world.upsets.has_jumped { survey_cave(edit world) }

    // Steps are all the same length. A hidden tab gets no frames, so the gap is limited.
    unspent = min(unspent + (now - last_frame) / 1000.0, 6.25 * step_seconds)
    last_frame = now
    while unspent >= step_seconds {
      world.step(time_controls.speed, hand.aim)
      unspent -= step_seconds
    }

    hand.copy_lamp_place(world)
    pointer.copy_leak_mouths(world)
    leak_controls.copy_chosen_leak(world)
    time_controls.copy_undo_and_redo(world)
    leaving.copy_is_worked(world)

    // Drawing the slider again at every frame would slow a hurry.
    is_survey_due = plaque.survey is none or now - last_survey > milliseconds_between_surveys
    if was_awaited or is_survey_due { time_controls.copy_years(world) }
    if is_survey_due {
      survey_cave(edit world)
      last_survey = now
    }

    if @has_gpu == true {
      graphics.resize_to_display(canvas, most_pixels: 2_500_000)
      picture.draw(world, viewpoint.framing.camera(), plaque.areas_covered(), canvas)
    }
  }
}

// Brings the plaque's figures and the timeline's marks up to date, and tells any news.
fn survey_cave(edit world: World) {
  (latest, upsets) = (Survey.of(world.cave), world.take_upsets())
  time_controls.copy_marked_years(world)
  earlier = plaque.show(latest) else return
  if upsets.has_jumped or world.is_jumping() { return }
  news.announce_growth(earlier, latest, upsets.has_drawn)
}
