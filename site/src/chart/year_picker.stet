// Under the chart: a button for each year of the forecast, with that year's worst load.
import ../level { level_of }
import ../rules/plan { Year }
import ../state/document
import ../state/looking_ahead
import ../state/timeline
import ../state/viewing
import ../words/figures { percent }
import ../words/names { year_name }
import ../words/phrase_view { PhraseView }
import ../words/sentences { early_end }

pub view YearPicker() {
  <section class="years" aria-label="Years">
    <div class="choices">
      for year in 0..=timeline.last { <YearButton year={year}/> }
    </div>
    if early_end(document.plan) is some(why) {
      <p role="status"><PhraseView phrase={why}/></p>
    }
  </section>
}

view YearButton(year: Year) {
  live is_shown = timeline.year == year

  if year > timeline.last { return }

  worst = looking_ahead.forecast.map(it => it.worst_in(document.plan, year))

  <button
    class="plain year level-{level_of(worst else 0).name}"
    id={if @is_shown { "shown-year" } else { none }}
    aria-label={year_name(year)}
    aria-description={worst.map(it => "Worst load {percent(it)}")}
    aria-pressed={@is_shown}
    on.click={viewing.show_year(year)}
  >
    <span>{year_name(year)}</span>
    <strong>{worst.map(percent) else "…"}</strong>
  </button>
}
