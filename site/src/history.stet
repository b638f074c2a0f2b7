// The timeline, and what it takes to undo and redo the changes to it.
import ./cave { Cave }
import ./edits { Edit }
import ./pace { Pace }
import ./stone { GridX }
import ./timeline { Branch, Checkpoint, Position, Timeline }

const most_undos = 50

// Where the visitor was. The checkpoint only saves replaying that year.
pub data Bookmark { year: Size, chosen: GridX?, pace: Pace, checkpoint: Checkpoint? }

// One way that things went on from a fork, and where the visitor was when it was left.
data Course { later: Branch, left_at: Bookmark }

// A change began at `fork`, and `before` is the course that it replaced.
data Change { fork: Position, before: Course }

// The years that the change had replaced are back on the timeline, so `change` has only their end.
data Undone { change: Change, after: Course }

// Both lists have their next step last.
pub type History {
  pub readonly timeline: Timeline,
  changes: List<Change> = [],
  undone: List<Undone> = [],
}

pub fn History.new(cave: Cave) -> History { History { timeline: Timeline(cave) } }

pub fn History.can_undo(self) -> Bool { not @changes.is_empty() }
pub fn History.can_redo(self) -> Bool { not @undone.is_empty() }

pub fn History.reach(edit self, position: Position, cave: Cave) { @timeline.reach(position, cave) }

// Ends the timeline at the fork. All that's recorded until the next call is one change.
pub fn History.begin_change(edit self, fork: Position, take left_at: Bookmark) {
  later = @timeline.swap_branch(fork, Branch.empty(fork.year))
  @changes.push(Change { fork, before: Course { later, left_at } })
  @undone.clear()
  if @changes.size > most_undos { _ = @changes.remove(0) }
}

pub fn History.record(edit self, position: Position, made: Edit) {
  @timeline.record(position, made)
}

// Undo and redo both return where the visitor has to go.
pub fn History.undo(edit self, take left_at: Bookmark) -> Bookmark? {
  var change = try @changes.pop()
  replaced = replace(edit change.before.later, Branch.empty(change.before.later.last_year))
  later = @timeline.swap_branch(change.fork, replaced)
  destination = copy change.before.left_at
  @undone.push(Undone { change, after: Course { later, left_at } })
  destination
}

pub fn History.redo(edit self) -> Bookmark? {
  Undone { change, after } = try @undone.pop()
  Course { later, left_at } = take after
  var replaced = @timeline.swap_branch(change.fork, later)

  // Time may have run on since the Undo, but the next one goes back to how things first were.
  replaced.end_at(change.before.later.last_year)
  @changes.push(Change { ..change, before: Course { ..change.before, later: replaced } })
  left_at
}
