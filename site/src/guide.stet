// A button that opens a short guide to the cave.
import icons { Icon }
import widgets/dialog
import widgets/shortcuts
import ./keys

pub view Guide() {
  var is_open = false

  <button class="ghost icon" aria-label="Guide" data-tip="Guide" on.click={@is_open = true}>
    <Icon name={icons.info}/>
  </button>
  if @is_open {
    <dialog.Dialog aria-label="A guide to the cave" on.close={@is_open = false}>
      <h2 tabindex="-1" autofocus>"A guide to the cave"</h2>
      <p>
        "Every drop brings the same mineral. One that hangs for long leaves most of it overhead, and one that's hurried along takes it to the floor."
      </p>
      <ul>
        <li><b>"Straws"</b>" grow from slow leaks in a level roof."</li>
        <li><b>"Curtains"</b>" grow where water clings down a slope."</li>
        <li><b>"Mounds"</b>" grow under fast leaks."</li>
        <li><b>"Columns"</b>" close when a pendant meets its stalagmite."</li>
      </ul>
      <p>
        "To move a leak, drag its blue mark with the "
        <b>"Leak"</b>
        " tool. It keeps over 4 cells from other leaks and out of solid walls, and waits while you carry it past them. A and D move the chosen leak one cell left or right."
      </p>
      <p>"Hold the lamp to the stone to see its bands. Scroll or pinch to look closer."</p>
      <p>
        "The "
        <b>"Year"</b>
        " slider pauses and goes back in time, as far as 500,000 years, and its marks show where you made changes. Watch or Hurry from there to see it all happen again. A change in the past starts a new history, and the later years go."
      </p>
      <p>
        <b>"Undo"</b>
        " goes back to just before your latest leak, move, plug, stroke or change of rate, and brings back any years that it removed. It can do that 50 times. "
        <b>"Redo"</b>
        " returns to where you were, until you make another change. New cave starts a fresh history. Z undoes, Y redoes, B goes back 1,000 years and N goes forward."
      </p>
      <details>
        <summary>"Keys"</summary>
        <shortcuts.Sheet commands={keys.commands}/>
      </details>
      <button on.click={@is_open = false}>"Back to the cave"</button>
    </dialog.Dialog>
  }
}
