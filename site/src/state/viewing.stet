// What the chart is showing. None of this is saved.
import ../rules/advice { with_cost }
import ../rules/outage { Outage }
import ../rules/plan { Cost, Demand }
import ../rules/study { study_of }
import ./document

// The page opens on the worst failure, since that's what there is to mend.
var chosen: Outage = document.study.overloads.first()?.outage else :nothing

pub var is_touring = false

// The two ends of the traffic that's being followed.
var followed_ends: (Size, Size)? = none

// A link, and a cost that it's being shown with but doesn't have.
pub var trial: (Size, Cost)? = none

pub live plan = if @trial is some((link, cost)) and link < document.plan.links.size {
  with_cost(document.plan, link, cost)
} else {
  document.plan
}

pub live study = if @trial is none { document.study } else { study_of(@plan) }

// The first routing is the ordinary day's, which every plan has.
pub live ordinary = @study.routings[0]
pub live routing = @study.during(@chosen) else @ordinary
pub live outage = @routing.outage

pub live followed: Demand? =
  @plan.demands.first_where(it => some((it.from, it.to)) == @followed_ends)

pub fn show(wanted: Outage) {
  @is_touring = false
  @chosen = wanted
}

pub fn follow(demand: Demand?) {
  @trial = none
  @followed_ends = demand.map(it => (it.from, it.to))
}

pub fn try_cost(link: Size, cost: Cost) {
  @followed_ends = none
  @trial = (link, cost)
}

pub fn end_trial() { @trial = none }

// Call this when the plan's routers, masts or links may have been renumbered.
pub fn forget_positions() {
  show(:nothing)
  follow(none)
}

// Goes to the next outage, or the one before, and round again at the ends.
pub fn step(by_how_many: Int) { show(outage_after(by_how_many)) }

fn outage_after(count: Int) -> Outage {
  at = @study.routings.find_where(it => it.outage == @outage) else 0
  @study.routings[(at + count).floor_mod(@study.routings.size)].outage
}

pub fn toggle_tour() {
  @is_touring = not @is_touring
  if @is_touring { @chosen = outage_after(1) }
}

// The tour fails each link and mast in turn, and ends back at the ordinary day.
task tour {
  run while @is_touring

  while @outage != :nothing {
    await sleep(1.6s)
    @chosen = outage_after(1)
  }

  @is_touring = false
}
