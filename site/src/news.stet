// Announcements, which are shown one at a time.
import widgets/toasts
import ./survey { Survey }

const milestone_years = 100_000

var showing: Text? = none
var waiting = Deque<Text>()

// Tells what water and time have done between two surveys. A stroke can add to the count of columns
// too, as by splitting one, so a new one is news only if nothing was drawn.
pub fn announce_growth(earlier: Survey, latest: Survey, has_drawn: Bool) {
  if latest.columns > earlier.columns and not has_drawn {
    announce("A column has closed. Water runs down its side now.")
  }

  milestone = latest.year / milestone_years * milestone_years
  if milestone > earlier.year { announce("The cave is {milestone.with_commas()} years old.") }
}

// In a hurry, columns can close faster than anyone reads, so the same news doesn't wait twice.
fn announce(text: Str) {
  if @showing is none {
    @showing = text
  } else if not @waiting.any(other => other == text) {
    @waiting.push_back(text)
  }
}

pub fn clear() { (@showing, @waiting) = (none, Deque()) }

// Only a toast that has a button says when it's gone, and goes when this stops. The style sheet
// hides that button, since the toast's own × does as much.
task show_in_turn {
  run while @showing is not none

  while @showing is some(text) {
    _ = await toasts.show_with_button(
      text,
      "OK",
      duration: if @waiting.is_empty() { 5s } else { 3s },
    )
    @showing = @waiting.pop_front()
  }
}
