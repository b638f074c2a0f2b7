// The bar of controls along the bottom of the page.
import icons { Icon }
import widgets/menus
import ./chambers { Chamber }
import ./guide { Guide }
import ./hand
import ./keys
import ./leak_controls
import ./leaving
import ./pace { Pace }
import ./time_controls
import ./timeline { years_per_step }
import ./tools { Tool }
import ./viewpoint
import ./world { Speed }

table likely_result(pace: Pace) -> Str {
  1..=2 => "slow: straws"
  3..=4 => "steady: stalactites"
  5..=7 => "quick: columns"
  else  => "pouring: mounds"
}

pub view Controls() {
  <footer>
    if viewpoint.is_narrow {
      <p class="hint">
        if hand.tool == :leak { "Drag" } else { "Drag with two fingers" }
        " to see the rest of the cave."
      </p>
    }
    <p class="hint">{hand.tool.hint}</p>
    <div class="controls">
      <div class="history">
        <YearSlider/>
        <UndoButtons/>
      </div>
      <ToolButtons/>
      <LeakControls/>
      <SpeedButtons/>
      <div class="extras">
        <ChamberMenu/>
        <Guide/>
      </div>
    </div>
  </footer>
}

// On a slider, the arrow keys don't carry the lamp.
fn keep_arrows(event: KeyEvent) {
  if event.key.starts_with("Arrow") { event.stop_propagation() }
}

view YearSlider() {
  live dial = time_controls.dial

  <div class="timeline">
    <label for="year">"Year"</label>
    <div class="track">
      <input
        id="year"
        type="range"
        min={@dial.near_end()}
        max={@dial.far_end()}
        step={years_per_step}
        value={@dial.thumb()}
        aria-valuetext="{@dial.year.with_commas()} of {@dial.last_year.with_commas()}"
        on.input={time_controls.travel(value)}
        on.keydown={keep_arrows(event)}
      />
      <div class="marks" aria-hidden="true">
        for step in time_controls.marked_years {
          <span style.left="{@dial.percent_at(step)}%"></span>
        }
      </div>
    </div>
    <span class="far-end">{@dial.last_year.with_commas()}</span>
  </div>
}

view UndoButtons() {
  <button class="ghost small" disabled={not time_controls.can_undo} on.click={time_controls.undo()}>
    <Icon name={icons.undo_2}/>
    "Undo"
  </button>
  <button class="ghost small" disabled={not time_controls.can_redo} on.click={time_controls.redo()}>
    <Icon name={icons.redo_2}/>
    "Redo"
  </button>
}

view ToolButtons() {
  <div class="segmented" role="group" aria-label="Tools">
    for tool in Tool.all {
      <button aria-pressed={hand.tool == tool} on.click={hand.pick_up(tool)}>
        match tool {
          :leak => <Icon name={icons.droplet}/>
          :ceiling => <Icon name={icons.spline}/>
          :rock => <Icon name={icons.mountain}/>
          :chisel => <Icon name={icons.pickaxe}/>
        }
        {tool.label}
      </button>
    }
  </div>
}

view LeakControls() {
  <div class="leak-controls">
    <label>
      <span class="pace">
        if leak_controls.has_chosen_leak { "This leak is " } else { "New leaks are " }
        {likely_result(leak_controls.pace)}
      </span>
      <input
        type="range"
        aria-label="Drip rate"
        min="1"
        max="9"
        value={leak_controls.pace}
        on.pointerdown={leak_controls.grip_slider()}
        on.input={leak_controls.slide_pace(value)}
        on.pointerup={leak_controls.let_go_of_slider()}
        on.change={leak_controls.let_go_of_slider()}
        on.keydown={keys.press_on_rate_slider(event)}
      />
    </label>
    <button
      class="small"
      disabled={not leak_controls.has_chosen_leak}
      on.click={leak_controls.plug_leak()}
    >
      "Plug"
    </button>
  </div>
}

view SpeedButtons() {
  <div class="segmented" role="group" aria-label="Time">
    for speed in Speed.all {
      <button aria-pressed={time_controls.speed == speed} on.click={time_controls.set_speed(speed)}>
        match speed {
          :pause => <Icon name={icons.pause}/>
          :watch => <Icon name={icons.play}/>
          :hurry => <Icon name={icons.fast_forward}/>
        }
        {speed.label}
      </button>
    }
  </div>
}

view ChamberMenu() {
  <menus.Menu class="ghost small">
    view label() { "New cave" }
    for chamber in Chamber.all {
      <menus.MenuItem on.click={leaving.enter(chamber)}>{chamber.title}</menus.MenuItem>
    }
  </menus.Menu>
}
