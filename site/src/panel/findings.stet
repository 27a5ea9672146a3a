// What failing each link and mast has found.
import ../rules/plan { Plan }
import ../rules/study { Study }
import ../state/timeline
import ../words/figures { percent }
import ../words/names { dated }
import ./overloads { Cuts, Overloads }
import ./suggestions { Suggestions }

pub view Findings() {
  (title, detail) = verdict(timeline.plan, timeline.study)

  <hgroup class="verdict" class.clear={timeline.study.overloads.is_empty()}>
    <h2>{dated(timeline.year, title)}</h2><p>{detail}</p>
  </hgroup>
  <Suggestions/>
  <Overloads/>
  <Cuts/>
}

fn verdict(plan: Plan, study: Study) -> (Text, Text) {
  if plan.routers.size < 2 {
    return ("Start with the routers", "Choose Router above the chart, and put one on each island.")
  }

  if plan.links.is_empty() {
    return (
      "Now draw the links",
      "Choose a kind of link above the chart, and then the two routers that it joins.",
    )
  }

  if plan.demands.is_empty() {
    return ("Now enter the traffic", "Under Traffic, say how much goes from one island to another.")
  }

  tried = "Tried an ordinary day and {(study.routings.size - 1).with_noun("failure", "failures")}."
  fullest = percent(study.worst(plan))
  if study.overloads.is_empty() {
    title = if study.cuts().is_empty() {
      "Every failure is covered"
    } else {
      "No overloads, but traffic gets cut off"
    }

    return (title, "{tried} No link goes above {fullest}.")
  }

  ("{study.overloads.size.with_noun("overload", "overloads")}, the worst at {fullest}", tried)
}
