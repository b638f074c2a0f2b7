// The title, the cave's age and its account of the mineral, along the top of the page.
import browser
import ./framing { Area }
import ./survey { Survey }
import ./viewpoint

// A cave that has just been entered hasn't been surveyed yet.
pub var survey: Survey? = none

// Returns the survey that it replaces.
pub fn show(latest: Survey) -> Survey? { replace(edit @survey, latest) }

pub fn clear() { @survey = none }

pub view Plaque(shown: Survey, is_in_past: Bool) {
  <header class="plaque">
    <div>
      <h1>"Drip by Drip"</h1>
      <p class="age">
        "{(shown.year / 100 * 100).with_commas()} years"
        if shown.columns > 0 { " · {shown.columns.with_noun("column", "columns")}" }
      </p>
      if is_in_past { <p class="badge warning">"In the past"</p> }
    </div>
    <dl aria-label="Units of mineral">
      <Figure label="In stone" units={shown.in_stone}/>
      <Figure label="In drops" units={shown.in_drops}/>
      <Figure label="Drained" units={shown.drained}/>
      <Figure label="All mineral" units={shown.seeped}/>
    </dl>
  </header>
}

view Figure(label: Str, units: Int) {
  <div><dt>{label}</dt><dd>{units.with_commas()}</dd></div>
}

// The parts of the cave that are behind its words, from the top.
pub fn areas_covered() -> List<Area> {
  [".plaque > div", ".plaque > dl"].filter_map(selector => {
    box = (try document.query_selector(selector)).get_bounding_client_rect()
    Area {
      top_left: viewpoint.framing.place_at(box.left, box.top),
      bottom_right: viewpoint.framing.place_at(box.right, box.bottom),
    }
  })
}
