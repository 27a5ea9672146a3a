// Whole sentences that the page or its files put together.
import ../rules/buying { Remedy }
import ../rules/flows { parts_of }
import ../rules/outage { link_of }
import ../rules/plan { Plan, Refusal, max_links, max_masts, max_mbps, max_routers }
import ../rules/routing { Routing }
import ../rules/study { overloads_in, ranked }
import ../rules/years { last_year, too_large_in }
import ./figures { mbps }
import ./names { demand_names, link_name, year_name }
import ./phrase { Phrase, Piece }

// What a row of To buy says beside its figures, on the page and in the file.
pub fn note_on(remedy: Remedy) -> Text {
  match remedy {
    :buy => ""
    :bring_forward(year) => "Brings the {year_name(year)} upgrade forward"
    :another_link => "Add another link"
  }
}

// Why a forecast stops short of the years that its plan asks for, or none if it doesn't.
pub fn early_end(plan: Plan) -> Phrase? {
  last = last_year(plan)
  if last == plan.outlook.years { return none }

  end = if last == 0 { "today" } else { "at {year_name(last)}" }
  traffic = demand_names(plan, too_large_in(plan, last + 1))
  Phrase { pieces: [Piece.words("The forecast ends {end}: ")] + traffic.pieces }.followed_by(
    " would pass {max_mbps.with_commas()} Mb/s in {year_name(last + 1)}."
  )
}

// What an outage does, in a sentence or two.
pub fn outcome(plan: Plan, routing: Routing) -> Text {
  if plan.demands.is_empty() { return "There's no traffic to route yet." }

  var sentences = List<Text>()
  overloads = ranked(overloads_in(plan, routing))
  if overloads.first() is some(worst) {
    others = if overloads.size > 1 { ", the worst of {overloads.size} overloads" } else { "" }
    sentences.push(
      "{mbps(worst.excess())} Mb/s won't fit on the {link_name(plan, link_of(worst.lane))}{others}."
    )
  }

  if not routing.cut_off.is_empty() {
    sentences.push("{mbps(routing.cut_off.sum(parts_of))} Mb/s is cut off, with no route.")
  }

  if sentences.is_empty() {
    "All the traffic has a route, and it fits."
  } else {
    sentences.join(" ")
  }
}

pub fn explain(refusal: Refusal) -> Text {
  match refusal {
    :too_many_routers => "A plan has room for {max_routers} routers."
    :too_many_links => "A plan has room for {max_links} links."
    :too_many_masts => "A plan has room for {max_masts} masts."
    :same_router => "Choose two different routers."
    :bad_name => "A name needs from 1 to 20 letters."
    :name_taken => "That name is taken."
  }
}
