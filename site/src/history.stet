// The timeline, and what it takes to undo and redo the changes to it.
import ./cave { Cave }
import ./edits { Edit }
import ./pace { Pace }
import ./stone { GridX }
import ./timeline { Branch, Checkpoint, Position, Timeline }

const most_undos = 50

// Past `bytes`, checkpoints are dropped, which only slows some jumps. Edits can't be worked out
// again, so too many of those cost the oldest years or Undos. It takes hours of drawing.
pub data Limits { bytes: F64 = 220e6, edits: Size = 500_000 }

// Where the visitor was. The checkpoint only saves replaying that year.
pub data Bookmark { year: Size, chosen: GridX?, pace: Pace, checkpoint: Checkpoint? }

spec fn Bookmark.is_same_place(self, other: Bookmark) -> Bool {
  (@year, @chosen, @pace) == (other.year, other.chosen, other.pace)
}

// One way that things went on from a fork, and where the visitor was when it was left.
data Course { later: Branch, left_at: Bookmark }

// A change began at `fork`, and `before` is the course that it replaced.
data Change { fork: Position, before: Course }

// The years that the change had replaced are back on the timeline, so `change` has only their end.
data Undone { change: Change, after: Course }

// Both lists have their next step last.
pub type History {
  pub readonly timeline: Timeline,
  changes: List<Change> = [],
  undone: List<Undone> = [],
  limits: Limits,
}

pub fn History.new(cave: Cave, limits: Limits) -> History {
  History { timeline: Timeline(cave), limits }
}

pub fn History.can_undo(self) -> Bool { not @changes.is_empty() }
pub fn History.can_redo(self) -> Bool { not @undone.is_empty() }

pub fn History.reach(edit self, position: Position, cave: Cave) {
  // Passing time forgets none of the latest 500,000 years, and never takes away a Redo.
  claim @timeline.last_year == max(old @timeline.last_year, position.year)
  claim @timeline.first_year() <= max(old @timeline.first_year(), @timeline.last_year - 500_000)
  claim @undone.size == old @undone.size

  if not @timeline.reach(position, cave) { return }
  @timeline.drop_old_checkpoints()

  // A Redo may lead back to the old years, however long ago they now are.
  if not @can_redo() { @timeline.forget_old_years() }
  @forget_lost_changes()
  @thin()
}

// Ends the timeline at the fork. All that's recorded until the next call is one change.
pub fn History.begin_change(edit self, fork: Position, take left_at: Bookmark) {
  claim @timeline.last_year == fork.year and not @can_redo()
  claim @changes.size >= min(old @changes.size + 1, 50)

  later = @timeline.swap_branch(fork, Branch.empty(fork.year))
  @changes.push(Change { fork, before: Course { later, left_at } })
  @undone.clear()
  if @changes.size > most_undos { _ = @changes.remove(0) }
  @thin()
}

pub fn History.record(edit self, position: Position, made: Edit) {
  @timeline.record(position, made)

  (kept, set_aside) = (@timeline.edit_count(), @edits_set_aside())
  if kept + set_aside <= @limits.edits { return }
  if set_aside > kept and @can_undo() {
    _ = @changes.remove(0)
  } else {
    @timeline.forget_to_first_checkpoint()
    @forget_lost_changes()
  }
}

// Undo and redo both return where the visitor has to go.
pub fn History.undo(edit self, take left_at: Bookmark) -> Bookmark? {
  claim (result is not none) == old @can_undo()

  // What's kept for Redo is the visitor's place and the far end, as they are now.
  claim if result is not none {
    @undone.size == old @undone.size + 1
      and @undone.last() is some(step)
      and step.after.left_at.is_same_place(left_at)
      and step.after.later.last_year == old @timeline.last_year
  }

  var change = try @changes.pop()
  replaced = replace(edit change.before.later, Branch.empty(change.before.later.last_year))
  later = @timeline.swap_branch(change.fork, replaced)
  destination = copy change.before.left_at
  @undone.push(Undone { change, after: Course { later, left_at } })
  @thin()
  destination
}

pub fn History.redo(edit self) -> Bookmark? {
  claim (result is not none) == old @can_redo()
  claim if (old @undone).last() is some(step) {
    result is some(place)
      and place.is_same_place(step.after.left_at)
      and @timeline.last_year == step.after.later.last_year
      and @changes.size == old @changes.size + 1
  }

  Undone { change, after } = try @undone.pop()
  Course { later, left_at } = take after
  var replaced = @timeline.swap_branch(change.fork, later)

  // Time may have run on since the Undo, but the next one goes back to how things first were.
  replaced.end_at(change.before.later.last_year)
  @changes.push(Change { ..change, before: Course { ..change.before, later: replaced } })
  left_at
}

// ## Keeping to the limits

// Undo can't get past a change whose start has been forgotten.
fn History.forget_lost_changes(edit self) {
  latest_lost = @changes.find_last_where(change => @timeline.has_forgotten(change.fork)) else return
  @changes.remove_range(0, latest_lost + 1)
}

fn History.edits_set_aside(self) -> Size {
  var count: Size = 0
  for change in @changes { count.add_capped(change.before.later.edit_count()) }
  count
}

pub fn History.bytes(self) -> F64 {
  @timeline.bytes()
    + @changes.sum(change => change.before.bytes())
    + @undone.sum(step => step.change.before.bytes() + step.after.bytes())
}

fn Course.bytes(self) -> F64 { @later.bytes() + (@left_at.checkpoint?.cave.bytes() else 0) }

// The checkpoints that are the most Undos or Redos away go first.
fn History.thin(edit self) {
  claim @undone.size == old @undone.size
    and every k, step in old @undone { @undone[k].after.leads_where(step.after) }

  var excess_bytes = @bytes() - @limits.bytes
  for edit change in @changes { change.before.thin(change.fork, edit excess_bytes) }
  for edit step in @undone {
    step.change.before.thin(step.change.fork, edit excess_bytes)
    step.after.thin(step.change.fork, edit excess_bytes)
  }

  @timeline.thin(edit excess_bytes)
}

spec fn Course.leads_where(self, other: Course) -> Bool {
  @later.last_year == other.later.last_year and @left_at.is_same_place(other.left_at)
}

fn Course.thin(edit self, fork: Position, edit excess_bytes: F64) {
  claim @leads_where(old self)

  @later.thin(fork, edit excess_bytes)
  if excess_bytes > 0 and @left_at.checkpoint.take() is some(dropped) {
    excess_bytes -= dropped.cave.bytes()
  }
}
