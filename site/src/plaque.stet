// The title, the cave's age and its account of the mineral, along the top of the page.
import ./survey { Survey }

pub view Plaque(survey: Survey, is_in_past: Bool) {
  <header class="plaque">
    <div>
      <h1>"Drip by Drip"</h1>
      <p class="age">
        "{(survey.year / 100 * 100).with_commas()} years"
        if survey.columns > 0 { " · {survey.columns.with_noun("column", "columns")}" }
      </p>
      if is_in_past { <p class="badge warning">"In the past"</p> }
    </div>
    <dl aria-label="Units of mineral">
      <Figure label="In stone" units={survey.in_stone}/>
      <Figure label="In drops" units={survey.in_drops}/>
      <Figure label="Drained" units={survey.drained}/>
      <Figure label="All mineral" units={survey.seeped}/>
    </dl>
  </header>
}

view Figure(label: Str, units: Int) {
  <div><dt>{label}</dt><dd>{units.with_commas()}</dd></div>
}
