// Jumps to another year: by the timeline, by Undo and by Redo.
part of world

// The year that's shown, or that soon will be.
pub fn World.year(self) -> Size { @journey?.goal else @position.year }

pub fn World.is_jumping(self) -> Bool { @journey is not none }

fn World.travel(edit self, year: Int) {
  @crumble()
  goal = max(min(year, @history.timeline.last_year), @history.timeline.first_year())
  start = @history.timeline.checkpoint_for(goal)

  // The cave in hand may be nearer to the goal than any checkpoint is.
  reached = @journey?.position else @position
  if reached.year > goal or reached.turns() < start.position.turns() {
    @journey = Journey.starting_at(start, goal)
  } else if edit @journey is some(journey) {
    journey.goal = goal
  } else {
    @journey = Journey { goal, cave: @cave, position: @position }
  }
}

fn World.undo(edit self) {
  @crumble()
  if @history.undo(@bookmark()) is some(before) { @go_back_to(before) }
}

fn World.redo(edit self) {
  if @history.redo() is some(after) { @go_back_to(after) }
}

fn World.bookmark(self) -> Bookmark {
  checkpoint = if @is_jumping() {
    none
  } else {
    Checkpoint { position: @position, cave: @cave.snapshot() }
  }

  Bookmark { year: @year(), chosen: @chosen, pace: @pace, checkpoint }
}

// The cave in hand is no use here, since it may belong to another branch.
fn World.go_back_to(edit self, bookmark: Bookmark) {
  start = bookmark.checkpoint else @history.timeline.checkpoint_for(bookmark.year)
  @journey = Journey.starting_at(start, bookmark.year)
  (@chosen, @pace) = (bookmark.chosen, bookmark.pace)
}

fn World.arrive(edit self, take journey: Journey) {
  (@position, @spray) = (journey.position, Spray())
  @cave = take journey.cave
  @upsets.has_jumped = true
  @follow_chosen_leak()
}
