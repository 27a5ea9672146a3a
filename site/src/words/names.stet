// What the page and its files call links, directions, traffic, years and outages.
import ../rules/outage { Outage, lane_of, link_of }
import ../rules/plan { Demand, Plan, Year }
import ./phrase { Phrase, Piece }

// Links of one kind between the same two routers are numbered.
pub fn link_name(plan: Plan, index: Size) -> Text {
  link = plan.links[index]
  "{plan.routers[link.a].name}–{plan.routers[link.b].name} {kind_of_link(plan, index)}"
}

pub fn kind_of_link(plan: Plan, index: Size) -> Text {
  link = plan.links[index]
  twins =
    plan.links[..index].count(other => other.medium == link.medium and other.runs_beside(link))
  if twins == 0 { "{link.medium.noun}" } else { "{link.medium.noun} {twins + 1}" }
}

fn direction(plan: Plan, from: Size, to: Size) -> Piece {
  :direction(plan.routers[from].name, plan.routers[to].name)
}

pub fn lane_name(plan: Plan, id: Size) -> Phrase {
  lane = lane_of(plan, id)
  Phrase { pieces: [direction(plan, lane.from, lane.to)] }
}

pub fn full_lane_name(plan: Plan, id: Size) -> Phrase {
  lane_name(plan, id).followed_by(" {kind_of_link(plan, link_of(id))}")
}

pub fn demand_name(plan: Plan, demand: Demand) -> Phrase {
  Phrase { pieces: [direction(plan, demand.from, demand.to)] }
}

// The first three by name, and a count of the rest.
pub fn demand_names(plan: Plan, demands: [Demand]) -> Phrase {
  var pieces = List<Piece>()
  for i, demand in demands.first_items(3) {
    if i > 0 { pieces.push(:words(", ")) }
    pieces.push(direction(plan, demand.from, demand.to))
  }

  if demands.size > 3 { pieces.push(:words(" and {demands.size - 3} more")) }
  Phrase { pieces }
}

pub fn year_name(year: Year) -> Text {
  if year == 0 { "Today" } else { "Year {year}" }
}

// What's said of a later year begins with that year.
pub fn dated(year: Year, text: Str) -> Text {
  if year == 0 { text } else { "{year_name(year)}: {text}" }
}

pub fn outage_name(plan: Plan, outage: Outage) -> Text {
  match outage {
    :nothing => "Ordinary day"
    :link(link) => "{link_name(plan, link)} out"
    :mast(mast) => "{plan.masts[mast].name} out"
  }
}

// A label of a few letters, such as "Fij–Ton".
pub fn short_outage_name(plan: Plan, outage: Outage) -> Text {
  match outage {
    :nothing => "All up"
    :link(index) => {
      link = plan.links[index]
      "{shortened(plan.routers[link.a].name, 3)}–{shortened(plan.routers[link.b].name, 3)}"
    }
    :mast(mast) => shortened(plan.masts[mast].name.replace(" mast", ""), 7)
  }
}

// A number at the end is kept, since it may be all that tells two names apart.
fn shortened(name: Str, count: Int) -> Text {
  letters = name.replace("ʻ", "")
  if letters.char_count() > count
      and letters.cut_last(' ') is (start, some(number))
      and number.to_int() is some(0..=99) {
    return "{start.first_chars(1)}{number}"
  }

  letters.first_chars(count)
}
