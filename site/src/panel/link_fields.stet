// The fields for a link's numbers. The table and the inspector both have the first two.
import ../rules/plan { Link, Upgrade, YearsAhead }
import ../state/document
import ../words/names { year_name }
import ./year_figure { YearFigure }

pub view CostField(index: Size, link: Link, ...input) {
  <input
    type="number"
    min="1"
    max="65535"
    value={link.cost}
    on.change={document.change(plan => plan.set_cost(index, value))}
    ...
  />
}

// Whichever year's link this is given, it edits today's capacity.
pub view CapacityField(index: Size, link: Link, ...input) {
  today = document.plan.links.get(index) else return

  <input
    type="number"
    min="1"
    max="100000"
    value={today.capacity}
    on.change={document.change(plan => plan.set_capacity(index, value))}
    ...
  />
  <YearFigure mbps={link.capacity}/>
}

pub view UpgradeFields(index: Size) {
  // A new upgrade begins at the link's own capacity, so it changes nothing until that's raised.
  fn set_year(chosen: YearsAhead?) {
    link = copy document.plan.links[index]
    capacity = link.upgrade?.capacity else link.capacity
    document.change(it => it.set_upgrade(index, chosen.map(year => Upgrade { year, capacity })))
  }

  today = document.plan.links.get(index) else return

  <label>
    "Upgrade"
    <select value={today.upgrade?.year} on.change={set_year(value)}>
      <option value="">"None"</option>
      for year in 1..=10 { <option value={year}>{year_name(year)}</option> }
    </select>
  </label>
  if today.upgrade is some(upgrade) {
    <label>
      "Upgrade to, Mb/s"
      <input
        type="number"
        min="1"
        max="100000"
        value={upgrade.capacity}
        on.change={document.change(it => it.set_upgrade(index, Upgrade {
          ..upgrade,
          capacity: value,
        }))}
      />
    </label>
  }
}
