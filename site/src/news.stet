// Announcements, which are shown one at a time.
import widgets/toasts

var showing: Text? = none
var waiting = Deque<Text>()

// In a hurry, columns can close faster than anyone reads, so the same news doesn't wait twice.
pub fn announce(text: Str) {
  if @showing is none {
    @showing = text
  } else if not @waiting.any(other => other == text) {
    @waiting.push_back(text)
  }
}

pub fn clear() { (@showing, @waiting) = (none, Deque()) }

// Only a toast that has a button says when it's gone, and goes when this stops. The style sheet
// hides that button, since the toast's own × does as much.
task show_in_turn {
  run while @showing is not none

  while @showing is some(text) {
    _ = await toasts.show_with_button(
      text,
      "OK",
      duration: if @waiting.is_empty() { 5s } else { 3s },
    )
    @showing = @waiting.pop_front()
  }
}
