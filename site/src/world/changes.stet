// Groups a gesture's edits into one change, which is what one Undo takes back.
part of world

// A change begins with a gesture's first edit that alters the cave.
fn World.change(edit self, made: Edit, gesture: Gesture?) {
  if not @gestures.is_maker(gesture) {
    @crumble()
    if not made.alters(@cave) { return }
    @history.begin_change(@position, @bookmark())
    @gestures.note_new_change(gesture)
  }

  @history.record(@position, made)
  @follow_edit(made, made.make(edit @cave))
  @is_worked = true
  if made.is_sculpting() { @must_seek_loose_stone = true }
}

fn World.sculpt(edit self, tool: Tool, from: StrokeEnd, to: StrokeEnd, gesture: Gesture?) {
  match tool {
    :leak => return
    :ceiling => @change(:ceiling(from, to), gesture)
    :rock => @change(:brush(from, to, :bedrock), gesture)
    :chisel => @change(:brush(from, to, :air), gesture)
  }
}

// What a stroke brings down is part of its change, so this comes before time, a jump or another
// change. The search for loose stone is slow, so it's only kept for a replay if it found some.
fn World.crumble(edit self) {
  if not replace(edit @must_seek_loose_stone, false) { return }
  fallen = Edit.crumble.make(edit @cave)
  if fallen.is_empty() { return }
  @history.record(@position, :crumble)
  @follow_edit(:crumble, fallen)
}
