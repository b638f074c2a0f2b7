// What the visitor has done that the world hasn't had yet. Handlers can't reach the world, which
// belongs to the loop in visit.stet, so they leave their deeds here.
import ./deeds { Deed }
import ./gesture { Gesture }
import ./world { World }

// A jump gets this much of each frame.
const most_legs_per_frame = 10
const longest_catching_up = 40ms

var waiting: List<(Deed, Gesture?)> = []
var latest_gesture = Gesture(0)

pub fn begin_gesture() -> Gesture {
  @latest_gesture = Gesture(Int(@latest_gesture).saturating_add(1))
  @latest_gesture
}

pub fn send(deed: Deed, gesture: Gesture?) { @waiting.push((deed, gesture)) }

pub fn is_empty() -> Bool { @waiting.is_empty() }

pub fn has(wanted: Deed) -> Bool { @waiting.any(((deed, _)) => deed == wanted) }

pub fn clear() { @waiting.clear() }

// A deed that has to wait for a jump holds up those behind it.
pub fn carry_out(edit world: World) {
  started = Clock.monotonic()
  for _ in 0..most_legs_per_frame {
    for (deed, gesture) in replace(edit @waiting, []) {
      if @waiting.is_empty() and world.is_ready_for(deed) {
        world.apply(deed, gesture)
      } else {
        send(deed, gesture)
      }
    }

    if not world.is_busy() or Clock.monotonic() - started > longest_catching_up { return }
    world.catch_up()
  }
}
