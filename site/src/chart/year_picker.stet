// Under the chart: a button for each year of the forecast.
import ../rules/plan { Year }
import ../state/document
import ../state/timeline
import ../state/viewing
import ../words { early_end, year_name }

pub view YearPicker() {
  <section class="years" aria-label="Years">
    <div class="choices">
      for year in 0..=timeline.last { <YearButton year={year}/> }
    </div>
    if timeline.last < document.plan.outlook.years {
      <p role="status">{early_end(document.plan, timeline.last)}</p>
    }
  </section>
}

view YearButton(year: Year) {
  live is_shown = timeline.year == year

  <button
    class="plain year"
    id={if @is_shown { "shown-year" } else { none }}
    aria-label={year_name(year)}
    aria-pressed={@is_shown}
    on.click={viewing.show_year(year)}
  >
    <span>{year_name(year)}</span>
  </button>
}
