// The title, the cave's age and its account of the mineral, along the top of the page.
import browser
import ./framing { Area }
import ./survey { Survey }
import ./viewpoint

pub view Plaque(survey: Survey, is_in_past: Bool) {
  <header class="plaque">
    <div>
      <h1>"Drip by Drip"</h1>
      <p class="age">
        "{(survey.year / 100 * 100).with_commas()} years"
        if survey.columns > 0 { " · {survey.columns.with_noun("column", "columns")}" }
      </p>
      if is_in_past { <p class="badge warning">"In the past"</p> }
    </div>
    <dl aria-label="Units of mineral">
      <Figure label="In stone" units={survey.in_stone}/>
      <Figure label="In drops" units={survey.in_drops}/>
      <Figure label="Drained" units={survey.drained}/>
      <Figure label="All mineral" units={survey.seeped}/>
    </dl>
  </header>
}

view Figure(label: Str, units: Int) {
  <div><dt>{label}</dt><dd>{units.with_commas()}</dd></div>
}

// The parts of the cave that are behind its words, from the top.
pub fn areas_covered() -> List<Area> {
  [".plaque > div", ".plaque > dl"].filter_map(selector => {
    box = (try document.query_selector(selector)).get_bounding_client_rect()
    Area {
      top_left: viewpoint.framing.place_at(box.left, box.top),
      bottom_right: viewpoint.framing.place_at(box.right, box.bottom),
    }
  })
}
