// What the speed buttons, the Year slider, Undo and Redo show, and what they do.
import ./deed_queue { begin_gesture, send }
import ./deeds { Deed }
import ./dial { Dial }
import ./news
import ./pointer
import ./world { Speed, World }

pub var speed = Speed.watch
pub var dial = Dial {}

// The years in which the Year slider marks a change.
pub var marked_years: List<Int> = []

pub var can_undo = false
pub var can_redo = false

// The slider stays where it was put until the world has heard of that.
pub fn copy_years(world: World) {
  if deed_queue.is_empty() { @dial = Dial.of(world) } else { @dial.is_busy = world.is_busy() }
}

pub fn copy_marked_years(world: World) { @marked_years = world.history.timeline.marks() }

pub fn copy_undo_and_redo(world: World) {
  (@can_undo, @can_redo) = (world.history.can_undo(), world.history.can_redo())
}

pub fn set_speed(wanted: Speed) { @speed = wanted }

pub fn travel(year: Int) {
  @dial.year = Size.of(year) else panic("the slider has no years before 0")
  jump(:travel(year))
}

pub fn step_back() { jump(:step_back) }

pub fn step_forward() { jump(:step_forward) }

// A deed that's still waiting may give these something to do.
pub fn undo() {
  if @can_undo or not deed_queue.is_empty() { jump(:undo) }
}

pub fn redo() {
  if @can_redo or deed_queue.has(:undo) { jump(:redo) }
}

// The news wasn't meant for that year.
fn jump(deed: Deed) {
  news.clear()
  pointer.drop_stroke()
  @speed = :pause
  send(deed, begin_gesture())
}
