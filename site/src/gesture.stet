// Which of the visitor's presses still count, and what they have hold of.
import ./stone { GridX }

// One press of a key, a finger or the mouse, from going down to coming up. Each has a higher number
// than those that began before it. What's done all at once, as by a button, needs no gesture.
pub type Gesture = distinct Int

// All that the world remembers of gestures. It never hears one come up, and needn't, since that
// gesture then sends nothing more.
pub type Gestures {
  // A jump has ended those that began before this one.
  pub readonly first_live: Gesture = Gesture(0),

  // The one that can still add to the latest change.
  pub readonly maker: Gesture? = none,

  // The x of the leak whose mark was last pressed, for as long as a drag can move it.
  pub held_leak: GridX? = none,
}

pub fn Gestures.new() -> Gestures { Gestures {} }

pub fn Gestures.has_ended(self, gesture: Gesture?) -> Bool {
  gesture is some(own) and own < @first_live
}

pub fn Gestures.is_maker(self, gesture: Gesture?) -> Bool {
  gesture is not none and gesture == @maker
}

// Any other gesture that's under way has to begin a new change if it goes on.
pub fn Gestures.note_new_change(edit self, maker: Gesture?) { @maker = maker }

// This is how travel, Undo and Redo end a drag or a held key. The page goes on sending the rest of
// it, and the world ignores that.
pub fn Gestures.end_all_before(edit self, jump: Gesture?) {
  self = Gestures { first_live: jump else @first_live }
}
