// The page: the cave on a canvas, with its controls over it.
must only panic explicitly

import browser
import widgets/dialog
import widgets/toasts
import widgets/tooltips
import ./controls { Controls }
import ./keys
import ./plaque { Plaque }
import ./pointer
import ./time_controls
import ./visit

view Page() {
  <main class="dark" on.keydown={keys.press(event)} on.keyup={keys.lift(event)}>
    <canvas
      role="img"
      aria-label="A cave in which dripping water builds straws, curtains, stalagmites and columns."
      on.mount={await visit.play(element)}
      on.pointerdown={pointer.press(event)}
      on.pointermove={pointer.move(event)}
      on.pointerup={pointer.lift(event)}
      on.pointercancel={pointer.cancel(event)}
      on.wheel.prevent={pointer.turn_wheel(event)}
    ></canvas>
    if time_controls.dial.is_in_past() { <div class="past-frame"></div> }
    if visit.has_gpu == false { <p role="alert" class="no-gpu">"This page needs WebGPU."</p> }
    if plaque.survey is some(survey) {
      <Plaque shown={survey} is_in_past={time_controls.dial.is_in_past()}/>
    }
    <div role="status">
      if time_controls.dial.is_busy { <p class="working">"Working…"</p> }
    </div>
    <Controls/>
    <dialog.ConfirmDialog/>
    <toasts.ToastList/>
    <tooltips.Tooltips/>
  </main>
}
