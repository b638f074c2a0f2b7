// The bar of controls along the bottom of the page.
import ./pace { Pace }
import ./visit

table likely_result(pace: Pace) -> Str {
  1..=2 => "slow: straws"
  3..=4 => "steady: stalactites"
  5..=7 => "quick: columns"
  else  => "pouring: mounds"
}

pub view Controls() {
  <footer class="controls">
    <LeakControls/>
  </footer>
}

view LeakControls() {
  <div class="leak-controls">
    <label>
      <span class="pace">
        if visit.has_chosen_leak { "This leak is " } else { "New leaks are " }
        {likely_result(visit.pace)}
      </span>
      <input
        type="range"
        aria-label="Drip rate"
        min="1"
        max="9"
        value={visit.pace}
        on.input={visit.set_pace(value)}
      />
    </label>
    <button class="small" disabled={not visit.has_chosen_leak} on.click={visit.plug_leak()}>
      "Plug"
    </button>
  </div>
}
