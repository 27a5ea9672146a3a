// How the page names things and writes its numbers.
import ./rules/flows { Parts, parts_of, parts_per_mbps }
import ./rules/outage { Outage, lane_of, link_of }
import ./rules/plan {
  Demand, Limit, Plan, Refusal, Year, max_links, max_masts, max_mbps, max_routers,
}
import ./rules/routing { Routing }
import ./rules/study { Fullness, full, overloads_in, ranked }
import ./rules/years { last_year, too_large_in }

// To the nearest tenth, with no unit. Some traffic is never written as none.
pub fn mbps(amount: Parts) -> Text {
  claim (result == "0") == (amount == 0)
  claim if 0 < amount * 20 < parts_per_mbps {
    result == "<0.1"
  } else {
    any tenths: Int {
      is_nearest(tenths, amount * 10, parts_per_mbps) and result.bytes == in_tenths(tenths)
    }
  }

  tenths = nearest(amount * 10, parts_per_mbps)
  if tenths == 0 and amount > 0 { return "<0.1" }
  whole = (tenths / 10).with_commas()
  if tenths % 10 == 0 { whole } else { "{whole}.{tenths % 10}" }
}

// To the nearest whole number, except that an overload is never written as 100%.
pub fn percent(fullness: Fullness) -> Text {
  claim if fullness > full { result != "100%" } else { result != ">100%" }
  claim (result == "0%") == (fullness == 0)
  claim if 0 < fullness * 200 < full {
    result == "<1%"
  } else if full * 200 < fullness * 200 < full * 201 {
    result == ">100%"
  } else {
    any whole: Int {
      is_nearest(whole, fullness * 100, full)
        and result.bytes == decimal_with_commas(whole) + "%".bytes
    }
  }

  rounded = nearest(fullness * 100, full)
  if rounded == 100 and fullness > full { return ">100%" }
  if rounded == 0 and fullness > 0 { return "<1%" }
  "{rounded.with_commas()}%"
}

// The same, for a load that's over a limit. It's never written as that limit.
pub fn percent_over(fullness: Fullness, limit: Limit) -> Text {
  claim result != "{limit}%"
  claim if percent(fullness) == "{limit}%" {
    result == ">{limit}%"
  } else {
    result == percent(fullness)
  }

  written = percent(fullness)
  if written == "{limit}%" { ">{written}" } else { written }
}

// How many units an amount is, to the nearest hundredth, for an amount that's over a whole limit.
// It's never rounded down to that limit.
pub fn hundredths_over(amount: Int, unit: Int, limit: Int) -> Int {
  require unit > 0 and limit >= 0 and amount > limit * unit
  claim result > limit * 100
  claim is_nearest(result, amount * 100, unit)
    or is_nearest(result - 1, amount * 100, unit) and result - 1 == limit * 100

  max(nearest(amount * 100, unit), limit * 100 + 1)
}

fn nearest(amount: Int, unit: Int) -> Int {
  require amount >= 0 and unit > 0
  claim is_nearest(result, amount, unit)

  (amount + unit / 2) / unit
}

pub spec fn is_nearest(count: Int, amount: Int, unit: Int) -> Bool {
  -unit <= 2 * (amount - count * unit) < unit
}

// A smaller amount is never written as more tenths than a larger one.
pub proof fn tenths_keep_order(less: Parts, more: Parts, less_tenths: Int, more_tenths: Int) {
  require less <= more
  require is_nearest(less_tenths, less * 10, parts_per_mbps)
  require is_nearest(more_tenths, more * 10, parts_per_mbps)
  claim less_tenths <= more_tenths
}

pub spec fn in_tenths(tenths: Int) -> [u8] {
  whole = decimal_with_commas(tenths / 10)
  if tenths % 10 == 0 { whole } else { whole + ".".bytes + signed_decimal(tenths % 10) }
}

pub type Level = idle | easy | busy | over

pub fn level_of(fullness: Fullness) -> Level {
  claim (result == :over) == (fullness > full) and (result == :idle) == (fullness == 0)

  if fullness > full { return :over }
  if fullness * 100 >= full * 80 { return :busy }
  if fullness > 0 { :easy } else { :idle }
}

// Links of one kind between the same two routers are numbered.
pub fn link_name(plan: Plan, index: Size) -> Text {
  link = plan.links[index]
  "{plan.routers[link.a].name}–{plan.routers[link.b].name} {kind_of_link(plan, index)}"
}

pub fn kind_of_link(plan: Plan, index: Size) -> Text {
  link = plan.links[index]
  twins =
    plan.links[..index].count(other => other.medium == link.medium and other.runs_beside(link))
  if twins == 0 { "{link.medium.noun}" } else { "{link.medium.noun} {twins + 1}" }
}

// Words with directions among them. The page draws one with Wording.
pub type Phrase { pub readonly pieces: List<Piece> }
pub type Piece = words(Text) | direction(from: Text, to: Text)

// This is for files, sorting and labels that are read aloud.
pub fn Phrase.plain(self) -> Text {
  @pieces
    .map(piece => match piece {
      :words(text) => text
      :direction(from, to) => "{from} → {to}"
    })
    .join("")
}

pub fn Phrase.followed_by(self, text: Str) -> Phrase { Phrase { pieces: @pieces + [:words(text)] } }

fn direction(plan: Plan, from: Size, to: Size) -> Piece {
  :direction(plan.routers[from].name, plan.routers[to].name)
}

pub fn lane_name(plan: Plan, id: Size) -> Phrase {
  lane = lane_of(plan, id)
  Phrase { pieces: [direction(plan, lane.from, lane.to)] }
}

pub fn full_lane_name(plan: Plan, id: Size) -> Phrase {
  lane_name(plan, id).followed_by(" {kind_of_link(plan, link_of(id))}")
}

pub fn demand_name(plan: Plan, demand: Demand) -> Phrase {
  Phrase { pieces: [direction(plan, demand.from, demand.to)] }
}

// The first three by name, and a count of the rest.
pub fn demand_names(plan: Plan, demands: [Demand]) -> Phrase {
  var pieces = List<Piece>()
  for i, demand in demands.first_items(3) {
    if i > 0 { pieces.push(:words(", ")) }
    pieces.push(direction(plan, demand.from, demand.to))
  }

  if demands.size > 3 { pieces.push(:words(" and {demands.size - 3} more")) }
  Phrase { pieces }
}

pub fn year_name(year: Year) -> Text {
  if year == 0 { "Today" } else { "Year {year}" }
}

// What's said of a later year begins with that year.
pub fn dated(year: Year, text: Str) -> Text {
  if year == 0 { text } else { "{year_name(year)}: {text}" }
}

pub fn brought_forward(year: Year) -> Text { "Brings the {year_name(year)} upgrade forward" }

// Why a forecast stops short of the years that its plan asks for, or none if it doesn't.
pub fn early_end(plan: Plan) -> Phrase? {
  last = last_year(plan)
  if last == plan.outlook.years { return none }

  end = if last == 0 { "today" } else { "at {year_name(last)}" }
  traffic = demand_names(plan, too_large_in(plan, last + 1))
  Phrase { pieces: [Piece.words("The forecast ends {end}: ")] + traffic.pieces }.followed_by(
    " would pass {max_mbps.with_commas()} Mb/s in {year_name(last + 1)}."
  )
}

pub fn outage_name(plan: Plan, outage: Outage) -> Text {
  match outage {
    :nothing => "Ordinary day"
    :link(link) => "{link_name(plan, link)} out"
    :mast(mast) => "{plan.masts[mast].name} out"
  }
}

// A label of a few letters, such as "Fij–Ton".
pub fn short_outage_name(plan: Plan, outage: Outage) -> Text {
  match outage {
    :nothing => "All up"
    :link(index) => {
      link = plan.links[index]
      "{shortened(plan.routers[link.a].name, 3)}–{shortened(plan.routers[link.b].name, 3)}"
    }
    :mast(mast) => shortened(plan.masts[mast].name.replace(" mast", ""), 7)
  }
}

// A number at the end is kept, since it may be all that tells two names apart.
fn shortened(name: Str, count: Int) -> Text {
  letters = name.replace("ʻ", "")
  if letters.char_count() > count
      and letters.cut_last(' ') is (start, some(number))
      and number.to_int() is some(0..=99) {
    return "{start.first_chars(1)}{number}"
  }

  letters.first_chars(count)
}

// What an outage does, in a sentence or two.
pub fn outcome(plan: Plan, routing: Routing) -> Text {
  if plan.demands.is_empty() { return "There's no traffic to route yet." }

  var sentences = List<Text>()
  overloads = ranked(overloads_in(plan, routing))
  if overloads.first() is some(worst) {
    others = if overloads.size > 1 { ", the worst of {overloads.size} overloads" } else { "" }
    sentences.push(
      "{mbps(worst.excess())} Mb/s won't fit on the {link_name(plan, link_of(worst.lane))}{others}."
    )
  }

  if not routing.cut_off.is_empty() {
    sentences.push("{mbps(routing.cut_off.sum(parts_of))} Mb/s is cut off, with no route.")
  }

  if sentences.is_empty() {
    "All the traffic has a route, and it fits."
  } else {
    sentences.join(" ")
  }
}

pub fn explain(refusal: Refusal) -> Text {
  match refusal {
    :too_many_routers => "A plan has room for {max_routers} routers."
    :too_many_links => "A plan has room for {max_links} links."
    :too_many_masts => "A plan has room for {max_masts} masts."
    :same_router => "Choose two different routers."
    :bad_name => "A name needs from 1 to 20 letters."
    :name_taken => "That name is taken."
  }
}
