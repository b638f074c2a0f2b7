// Leaving a cave, by New cave or a reload. Both ask first if there's work to lose.
import router
import widgets/dialog
import ./chambers { Chamber }
import ./deed_queue { send }
import ./leak_controls
import ./news
import ./plaque
import ./world { World }

const leaving_question = "Leave this cave?"

var is_worked = false

pub fn copy_is_worked(world: World) { @is_worked = world.is_worked }

pub action enter(chamber: Chamber) {
  skip if running

  if @is_worked {
    is_sure = await dialog.confirm(
      leaving_question,
      detail: "What you've made here will be lost.",
      accept: "Leave",
      decline: "Stay",
      is_destructive: true,
    )
    if not is_sure { return }
  }

  // Any deeds that are waiting for a jump were meant for the old cave.
  deed_queue.clear()
  send(:enter(chamber), none)
  send(:set_pace(leak_controls.pace), none)
  plaque.clear()
  news.clear()
}

task ask_before_reloading {
  run while @is_worked

  await router.ask_before_leaving(leaving_question)
}
