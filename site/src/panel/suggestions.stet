// The cost changes that the search has found, to preview or apply.
import icons { Icon }
import ../rules/advice { Suggestion, first_eased }
import ../rules/plan { Plan }
import ../rules/study { Overload }
import ../rules/warnings { Rise, Warnings }
import ../state/document
import ../state/search
import ../state/timeline
import ../state/viewing
import ../words/figures { percent }
import ../words/names { full_lane_name, link_name, year_name }
import ../words/phrase_view { PhraseView }

const max_daily = 3

pub view Suggestions() {
  live now = timeline.study.overloads

  if @now.is_empty() { return }
  <section class="suggestions" tabindex="-1">
    <h3>"Best single cost change"</h3>
    if timeline.year > 0 {
      <p class="hint">
        "The figures are for {year_name(timeline.year)}. A cost takes effect today, so it has to spare the ordinary day in every year until then."
      </p>
    }
    if not search.is_done {
      <label class="searching">
        "Trying the costs of each link…"
        <progress value={search.links_tried} max={timeline.plan.links.size}></progress>
      </label>
    } else if search.suggestions.first() is some(best) {
      if first_eased(@now, best.overloads) > 0 {
        <p class="hint">
          "No one change can lower the top load without harm elsewhere. This eases another."
        </p>
      }
      <SuggestionCard plan={timeline.plan} now={@now} suggestion={best} is_best={true}/>
      if search.suggestions.size > 1 {
        <details>
          <summary>
            {(search.suggestions.size - 1).with_noun("other change helps", "other changes help")}
          </summary>
          for other in search.suggestions[1..] key other.link {
            <SuggestionCard plan={timeline.plan} now={@now} suggestion={other}/>
          }
        </details>
      }
    } else {
      <p class="hint">
        "No change to one cost helps without harm elsewhere. Try more capacity, or another link."
      </p>
    }
  </section>
}

view SuggestionCard(plan: Plan, now: [Overload], suggestion: Suggestion, is_best: Bool = false) {
  link = plan.links.get(suggestion.link) else return
  name = link_name(plan, suggestion.link)
  is_previewed = viewing.preview?.link == suggestion.link

  <article class="suggestion" class.best={is_best}>
    <p>
      "{if suggestion.cost > link.cost { "Raise" } else { "Lower" }} the {name} from {link.cost} to "
      <strong>"{suggestion.cost}"</strong>
    </p>
    <WarningList plan={plan} warnings={suggestion.warnings}/>
    <ul class="gains">
      <li>{describe_easing(now, suggestion.overloads)}</li>
      <li>"Overloads: {now.size} → {suggestion.overloads.size}"</li>
    </ul>
    <div class="buttons">
      <button
        class="small"
        aria-label="Preview the change to {name}"
        aria-pressed={is_previewed}
        on.click={
          if is_previewed {
            viewing.end_preview()
          } else {
            viewing.start_preview(suggestion.link, suggestion.cost)
          }
        }
      >
        <Icon name={icons.eye}/>"Preview"
      </button>
      <button
        class="small"
        class.primary={is_best}
        aria-label="Apply the change to {name}"
        on.click={document.change(it => it.set_cost(suggestion.link, suggestion.cost))}
      >
        "Apply"
      </button>
    </div>
  </article>
}

view WarningList(plan: Plan, warnings: Warnings) {
  if warnings.worst is none and warnings.daily.is_empty() { return }

  <div class="warnings">
    <Icon name={icons.triangle_alert}/>
    <ul>
      if warnings.worst is some(rise) {
        <li>"{year_name(rise.year)}, worst: "<strong>{describe_rise(rise)}</strong></li>
      }
      for daily in warnings.daily.first_items(max_daily) key daily.lane {
        year = daily.rise.year
        when = if year == timeline.year { "Every day" } else { "{year_name(year)}, every day" }
        <li>
          "{when}: "<PhraseView phrase={full_lane_name(plan, daily.lane)}/>" "
          <strong>{describe_rise(daily.rise)}</strong>
        </li>
      }
      if warnings.daily.size > max_daily { <li>"and {warnings.daily.size - max_daily} more"</li> }
    </ul>
  </div>
}

fn describe_rise(rise: Rise) -> Text {
  (was, will_be) = (percent(rise.was), percent(rise.will_be))
  if was == will_be { "{was} → a little more" } else { "{was} → {will_be}" }
}

fn describe_easing(before: [Overload], after: [Overload]) -> Text {
  place = first_eased(before, after)
  was = percent(before.get(place)?.fullness() else return "")
  will_be = after.get(place).map(overload => percent(overload.fullness())) else "none"
  label = if place == 0 { "Worst" } else { "No. {place + 1}" }
  if was == will_be { "{label}: {was} → a little less" } else { "{label}: {was} → {will_be}" }
}
