// The fields for a link's two numbers, which the table and the inspector both have.
import ../rules/plan { Link }
import ../state/document
import ./year_figure { YearFigure }

pub view CostField(index: Size, link: Link, ...input) {
  <input
    type="number"
    min="1"
    max="65535"
    value={link.cost}
    on.change={document.change(plan => plan.set_cost(index, value))}
    ...
  />
}

// Whichever year's link this is given, it edits today's capacity.
pub view CapacityField(index: Size, link: Link, ...input) {
  today = document.plan.links.get(index) else return

  <input
    type="number"
    min="1"
    max="100000"
    value={today.capacity}
    on.change={document.change(plan => plan.set_capacity(index, value))}
    ...
  />
  <YearFigure mbps={link.capacity}/>
}
