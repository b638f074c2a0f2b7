// A jump to another year. It replays a cave of its own, a little at a time, so that the page can go
// on showing the old one and answering.
import ./cave { Cave }
import ./history { History }
import ./timeline { Checkpoint, Position }

// How much is replayed at once, by the measure of `Edit.effort`.
pub const effort_per_leg = 4_000

pub data Journey { goal: Size, cave: Cave, position: Position }

pub fn Journey.starting_at(start: Checkpoint, goal: Size) -> Journey {
  Journey { goal, cave: start.cave.restore(), position: start.position }
}

// Goes a leg further, and returns whether it has arrived, with all of its goal's edits made.
pub fn Journey.advance(edit self, edit history: History) -> Bool {
  var effort = 0
  while effort < effort_per_leg {
    if history.timeline.edit_at(@position) is some(due) {
      _ = due.make(edit @cave)
      @position = @position.after_edit()
      effort += due.effort()
    } else if @position.year < @goal {
      @cave.tick()
      @position = @position.after_tick()
      effort += 1 + @cave.drops.size + @cave.leaks.size
    } else {
      return true
    }

    history.reach(@position, @cave)
  }

  false
}
