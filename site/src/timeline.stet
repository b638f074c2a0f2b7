// A cave's past. The same edits at the same times always grow the same cave, so those are all
// that has to be kept. Checkpoints along the way only save replaying from the start.
import ./cave { Cave, Snapshot, bytes_per_record, years_per_tick }
import ./edits { Edit }

pub const years_per_step = 1_000

const years_kept = 500_000

// This is 4,000 years if there are no edits, which an ordinary cave replays in a tenth of a second.
const turns_between_checkpoints = 500

// A place on a timeline, by how many years have passed and how many edits have been made.
pub data Position { year: Size = 0, edits: Size = 0 }

// How many ticks and edits it takes to get here, which puts a timeline's positions in order.
pub fn Position.turns(self) -> Int { @year / years_per_tick + @edits }

pub fn Position.after_tick(self) -> Position {
  Position { ..self, year: @year.plus_capped(years_per_tick) }
}

pub fn Position.after_edit(self) -> Position { Position { ..self, edits: @edits.plus_capped(1) } }

pub data Checkpoint { position: Position, cave: Snapshot }

// An edit, and the position just before it.
data Entry { position: Position, made: Edit }

// The entries and the checkpoints are those after the origin, in order. `last_year` is the
// furthest that has been reached.
pub type Timeline {
  origin: Checkpoint,
  entries: List<Entry> = [],
  checkpoints: List<Checkpoint> = [],
  pub readonly last_year: Size = 0,
}

pub fn Timeline.new(cave: Cave) -> Timeline {
  Timeline { origin: Checkpoint { position: Position {}, cave: cave.snapshot() } }
}

pub fn Timeline.first_year(self) -> Size {
  max(@origin.position.year, step_at_or_before(max(@last_year - years_kept, 0)))
}

// The first step at which each edit shows.
pub fn Timeline.marks(self) -> List<Int> {
  var steps = List<Int>()
  for entry in @entries {
    step = step_at_or_after(entry.position.year)
    if step >= @first_year() and steps.last() != step { steps.push(step) }
  }

  steps
}

pub fn step_at_or_before(year: Size) -> Size { year / years_per_step * years_per_step }
pub fn step_at_or_after(year: Size) -> Int { year.ceil_div(years_per_step) * years_per_step }

// ## Replaying

// The edit that was made at this position, if it wasn't a tick that came next.
pub fn Timeline.edit_at(self, position: Position) -> Edit? {
  entry = try @entries.get(@entries_before(position))
  if entry.position == position { entry.made } else { none }
}

pub fn Timeline.checkpoint_for(self, year: Size) -> read Checkpoint {
  @checkpoints.last_where(checkpoint => checkpoint.position.year <= year) else @origin
}

// Notes that a cave has got this far, whether for the first time or in a replay. Returns whether
// that added a checkpoint.
pub fn Timeline.reach(edit self, position: Position, cave: Cave) -> Bool {
  @last_year = max(@last_year, position.year)

  // This doesn't go by the gap since the last one, or one that's dropped would be due again at
  // once.
  if position.turns() % turns_between_checkpoints != 0 { return false }
  if @checkpoints.any(checkpoint => checkpoint.position == position) { return false }
  @checkpoints.insert(@checkpoints_up_to(position), Checkpoint { position, cave: cave.snapshot() })
  true
}

// ## Changing

// Adds an edit at the far end.
pub fn Timeline.record(edit self, position: Position, made: Edit) {
  @entries.push(Entry { position, made })
}

// All that comes after some position.
pub type Branch {
  entries: List<Entry> = [],
  checkpoints: List<Checkpoint> = [],
  pub readonly last_year: Size,
}

pub fn Branch.empty(last_year: Size) -> Branch { Branch { last_year } }

// Drops some last years in which nothing was edited.
pub fn Branch.end_at(edit self, year: Size) {
  @checkpoints.retain(checkpoint => checkpoint.position.year <= year)
  @last_year = year
}

// Puts a branch in place of all that comes after the fork, and returns that.
pub fn Timeline.swap_branch(edit self, fork: Position, take branch: Branch) -> Branch {
  Branch { entries, checkpoints, last_year } = take branch
  removed = Branch {
    entries: @entries.split_off(@entries_before(fork)),
    checkpoints: @checkpoints.split_off(@checkpoints_up_to(fork)),
    last_year: replace(edit @last_year, last_year),
  }

  @entries.append(entries)
  @checkpoints.append(checkpoints)
  removed
}

fn Timeline.entries_before(self, position: Position) -> Size {
  @entries.partition_point(entry => entry.position.edits < position.edits)
}

fn Timeline.checkpoints_up_to(self, position: Position) -> Size {
  @checkpoints.count(checkpoint => checkpoint.position.turns() <= position.turns())
}

// ## Forgetting

pub fn Timeline.has_forgotten(self, position: Position) -> Bool {
  position.turns() < @origin.position.turns()
}

// The latest checkpoint before the first year is needed to replay that year, but no older one is.
pub fn Timeline.drop_old_checkpoints(edit self) {
  expired = @checkpoints.count(checkpoint => checkpoint.position.year < @first_year())
  @checkpoints.remove_range(0, max(expired - 1, 0))
}

pub fn Timeline.forget_old_years(edit self) {
  if @checkpoints.first() is some(oldest) and oldest.position.year < @first_year() {
    @forget_to_first_checkpoint()
  }
}

pub fn Timeline.forget_to_first_checkpoint(edit self) {
  if @checkpoints.is_empty() { return }
  @origin = @checkpoints.remove(0)
  @entries.remove_range(0, @entries_before(@origin.position))
}

pub fn Timeline.edit_count(self) -> Size { @entries.size }
pub fn Branch.edit_count(self) -> Size { @entries.size }

pub fn Timeline.bytes(self) -> F64 { @origin.cave.bytes() + bytes_of(@entries, @checkpoints) }
pub fn Branch.bytes(self) -> F64 { bytes_of(@entries, @checkpoints) }

fn bytes_of(entries: [Entry], checkpoints: [Checkpoint]) -> F64 {
  F64(entries.size) * bytes_per_record + checkpoints.sum(checkpoint => checkpoint.cave.bytes())
}

pub fn Timeline.thin(edit self, edit excess_bytes: F64) {
  thin(edit @checkpoints, @origin.position, edit excess_bytes)
}

pub fn Branch.thin(edit self, fork: Position, edit excess_bytes: F64) {
  thin(edit @checkpoints, fork, edit excess_bytes)
}

// Drops the checkpoints that save the least replaying, until there's no excess.
fn thin(edit checkpoints: List<Checkpoint>, start: Position, edit excess_bytes: F64) {
  while excess_bytes > 0 {
    turns = [start.turns()] + checkpoints.map(checkpoint => checkpoint.position.turns())
    least =
      List.filled_by(checkpoints.size, k => k).min_by(k => turns[k + 1] - turns[k]) else return
    excess_bytes -= checkpoints.remove(least).cave.bytes()
  }
}
