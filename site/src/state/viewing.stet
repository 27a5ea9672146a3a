// What the chart is showing. None of this is saved.
import ../rules/buying { Purchase }
import ../rules/outage { Outage }
import ../rules/plan { Cost, Demand, Year, with_cost }
import ../rules/study { study_of }
import ./document { Pinned, pin, unpin }
import ./selection
import ./timeline

// A cost that a link is shown with but doesn't have, and the counts of changes to the plan and of
// selections at the time that it began.
pub data Preview { link: Size, cost: Cost, revision: Int, choice_count: Int }

// The page opens on the worst failure, since that's what there is to mend.
var chosen_outage: Pinned<Outage> = pin(timeline.study.overloads.first()?.outage else :nothing)
var followed_ends: Pinned<(Size, Size)>? = none
var latest_preview: Preview? = none
pub var is_touring = false

// All that ends a preview is in this file. Any change to the plan does, and so does selecting
// something. The rest are the functions that call end_preview.
pub live preview: Preview? = if @latest_preview is some(latest)
    and latest.revision == document.revision
    and latest.choice_count == selection.choice_count {
  latest
} else {
  none
}

pub live plan = if @preview is some(preview) {
  with_cost(timeline.plan, preview.link, preview.cost)
} else {
  timeline.plan
}

pub live study = if @preview is none { timeline.study } else { study_of(@plan) }

// The first routing is the ordinary day's, which every plan has.
pub live ordinary = @study.routings[0]
pub live routing = @study.during(unpin(some(@chosen_outage)) else :nothing) else @ordinary
pub live outage = @routing.outage

pub live followed: Demand? =
  @plan.demands.first_where(it => some((it.from, it.to)) == unpin(@followed_ends))

pub fn start_preview(link: Size, cost: Cost) {
  @followed_ends = none
  @latest_preview = Preview {
    link,
    cost,
    revision: document.revision,
    choice_count: selection.choice_count,
  }
}

pub fn end_preview() { @latest_preview = none }

// A preview goes on, so that its cost can be seen in each outage.
pub fn show(wanted: Outage) {
  @is_touring = false
  @chosen_outage = pin(wanted)
}

// The rows of Findings and To buy are about the plan as it is, so the chart has to be too.
pub fn show_finding(wanted: Outage) {
  end_preview()
  show(wanted)
}

pub fn show_purchase(purchase: Purchase) {
  show_year(purchase.due)
  show_finding(purchase.outage)
}

// A cost that's allowed in one year may be barred in another.
pub fn show_year(wanted: Year) {
  if wanted != timeline.year { end_preview() }
  timeline.choose(wanted)
}

// The line over the chart tells of one thing at a time: a preview, followed traffic or a tool.
pub fn follow(demand: Demand) {
  end_preview()
  @followed_ends = pin((demand.from, demand.to))
}

// Goes back to all the traffic, at the plan's own costs. Escape does this, as does picking a tool.
pub fn show_whole_plan() {
  end_preview()
  @followed_ends = none
}

// Goes to the next outage, or the one before, and round again at the ends.
pub fn step(by_how_many: Int) { show(outage_after(by_how_many)) }

fn outage_after(count: Int) -> Outage {
  at = @study.routings.find_where(it => it.outage == @outage) else 0
  @study.routings[(at + count).floor_mod(@study.routings.size)].outage
}

// The tour goes through every failure from the first, and ends back at the ordinary day.
pub fn toggle_tour() {
  @is_touring = not @is_touring
  if @is_touring {
    @chosen_outage = pin(@study.routings.get(1)?.outage else :nothing)
  }
}

task tour {
  run while @is_touring

  while @outage != :nothing {
    await sleep(1.6s)
    @chosen_outage = pin(outage_after(1))
  }

  @is_touring = false
}
