// The year that's being looked at, and the plan as it is then. The choice isn't saved.
import ../rules/plan { Plan, Year }
import ../rules/study { study_of }
import ../rules/years { last_year, plan_in }
import ./document

// A year is chosen for the plan that's open, so the next one opens on Today.
data Choice { year: Year, opening: Int }

var choice = Choice { year: 0, opening: 0 }

pub live last = last_year(document.plan)
pub live year: Year = if @choice.opening == document.opening { min(@choice.year, @last) } else { 0 }

pub live plan = plan_in(document.plan, @year)
pub live study = study_of(@plan)
pub live earlier: List<Plan> = List.filled_by(@year, past => plan_in(document.plan, past))

pub fn choose(wanted: Year) { @choice = Choice { year: wanted, opening: document.opening } }
