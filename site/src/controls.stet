// The bar of controls along the bottom of the page.
import icons { Icon }
import widgets/menus
import ./chambers { Chamber }
import ./guide { Guide }
import ./hand
import ./keys
import ./pace { Pace }
import ./timeline { years_per_step }
import ./tools { Tool }
import ./viewpoint
import ./visit
import ./world { Speed }

table likely_result(pace: Pace) -> Str {
  1..=2 => "slow: straws"
  3..=4 => "steady: stalactites"
  5..=7 => "quick: columns"
  else  => "pouring: mounds"
}

pub view Controls() {
  <footer>
    if viewpoint.is_narrow {
      <p class="hint">
        if hand.tool == :leak { "Drag" } else { "Drag with two fingers" }
        " to see the rest of the cave."
      </p>
    }
    <p class="hint">{hand.tool.hint}</p>
    <div class="controls">
      <div class="history">
        <YearSlider/>
        <UndoButtons/>
      </div>
      <ToolButtons/>
      <LeakControls/>
      <SpeedButtons/>
      <div class="extras">
        <ChamberMenu/>
        <Guide/>
      </div>
    </div>
  </footer>
}

// On a slider, the arrow keys don't carry the lamp.
fn keep_arrows(event: KeyEvent) {
  if event.key.starts_with("Arrow") { event.stop_propagation() }
}

view YearSlider() {
  <div class="timeline">
    <label for="year">"Year"</label>
    <div class="track">
      <input
        id="year"
        type="range"
        min={visit.dial.near_end()}
        max={visit.dial.far_end()}
        step={years_per_step}
        value={visit.dial.thumb()}
        aria-valuetext="{visit.dial.year.with_commas()} of {visit.dial.last_year.with_commas()}"
        on.input={visit.travel(value)}
        on.keydown={keep_arrows(event)}
      />
      <div class="marks" aria-hidden="true">
        for step in visit.marks { <span style.left="{visit.dial.percent_at(step)}%"></span> }
      </div>
    </div>
    <span class="far-end">{visit.dial.last_year.with_commas()}</span>
  </div>
}

view UndoButtons() {
  <button class="ghost small" disabled={not visit.can_undo} on.click={visit.undo()}>
    <Icon name={icons.undo_2}/>
    "Undo"
  </button>
  <button class="ghost small" disabled={not visit.can_redo} on.click={visit.redo()}>
    <Icon name={icons.redo_2}/>
    "Redo"
  </button>
}

view ToolButtons() {
  <div class="segmented" role="group" aria-label="Tools">
    for tool in Tool.all {
      <button aria-pressed={hand.tool == tool} on.click={hand.pick_up(tool)}>
        match tool {
          :leak => <Icon name={icons.droplet}/>
          :ceiling => <Icon name={icons.spline}/>
          :rock => <Icon name={icons.mountain}/>
          :chisel => <Icon name={icons.pickaxe}/>
        }
        {tool.label}
      </button>
    }
  </div>
}

view LeakControls() {
  <div class="leak-controls">
    <label>
      <span class="pace">
        if visit.has_chosen_leak { "This leak is " } else { "New leaks are " }
        {likely_result(visit.pace)}
      </span>
      <input
        type="range"
        aria-label="Drip rate"
        min="1"
        max="9"
        value={visit.pace}
        on.pointerdown={visit.grip_slider()}
        on.input={visit.slide_pace(value)}
        on.pointerup={visit.let_go_of_slider()}
        on.change={visit.let_go_of_slider()}
        on.keydown={keys.press_on_rate_slider(event)}
      />
    </label>
    <button class="small" disabled={not visit.has_chosen_leak} on.click={visit.plug_leak()}>
      "Plug"
    </button>
  </div>
}

view SpeedButtons() {
  <div class="segmented" role="group" aria-label="Time">
    for speed in Speed.all {
      <button aria-pressed={visit.speed == speed} on.click={visit.set_speed(speed)}>
        match speed {
          :pause => <Icon name={icons.pause}/>
          :watch => <Icon name={icons.play}/>
          :hurry => <Icon name={icons.fast_forward}/>
        }
        {speed.label}
      </button>
    }
  </div>
}

view ChamberMenu() {
  <menus.Menu class="ghost small">
    view label() { "New cave" }
    for chamber in Chamber.all {
      <menus.MenuItem on.click={visit.enter(chamber)}>{chamber.title}</menus.MenuItem>
    }
  </menus.Menu>
}
