// Announcements, which are shown one at a time.
import widgets/toasts

// The first is the one that's showing.
var queue: List<Text> = []

// In a hurry, columns can close faster than anyone reads, so the same news doesn't wait twice.
pub fn announce(text: Str) {
  if not @queue[min(1, @queue.size)..].has(text) { @queue.push(text) }
}

pub fn clear() { @queue.clear() }

// Only a toast that has a button says when it's gone, and goes when this stops. The style sheet
// hides that button, since the toast's own × does as much.
task show_in_turn {
  run while not @queue.is_empty()

  while @queue.first() is some(text) {
    _ = await toasts.show_with_button(text, "OK", duration: if @queue.size > 1 { 3s } else { 5s })
    if not @queue.is_empty() { _ = @queue.remove(0) }
  }
}
