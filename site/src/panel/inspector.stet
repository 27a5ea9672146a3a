// The details of whatever is selected on the chart.
import browser
import icons { Icon }
import text_search
import widgets/combobox { MultiSelect, Option }
import ../level { level_of }
import ../rules/naming { read_name }
import ../rules/outage { Outage }
import ../rules/plan { Link, Medium, Plan }
import ../rules/study { full, fullness_of }
import ../state/delete_key
import ../state/document
import ../state/selection { Thing }
import ../state/timeline
import ../state/viewing
import ../words/figures { mbps, percent }
import ../words/names { dated, lane_name, link_name, outage_name }
import ../words/phrase_view { PhraseView }
import ./link_fields { CapacityField, CostField, UpgradeFields }

pub view Inspector(plan: Plan, thing: Thing) {
  <section id="inspector" class="inspector" aria-label="Selected">
    match thing {
      :router(index) => <RouterDetails plan={plan} index={index}/>
      :mast(index) => <MastDetails plan={plan} index={index}/>
      :link(index) => <LinkDetails plan={plan} index={index}/>
    }
  </section>
}

view RouterDetails(plan: Plan, index: Size) {
  router = plan.routers.get(index) else return
  sent = plan.demands.filter(demand => demand.from == index).sum(demand => demand.mbps)
  received = plan.demands.filter(demand => demand.to == index).sum(demand => demand.mbps)
  link_count = plan.links.count(link => link.touches(index))
  summary = "It has {link_count.with_noun("link", "links")}, offers {sent.with_commas()} Mb/s, and is offered {received.with_commas()} Mb/s."

  <Title text={router.name}/>
  <label>
    "Name"
    <input
      id="name"
      maxlength="20"
      value={"{router.name}"}
      on.change={document.change(it => it.rename_router(index, read_name(value)))}
    />
  </label>
  <p class="hint">{dated(timeline.year, summary)}</p>
  <Actions noun="router"/>
}

view MastDetails(plan: Plan, index: Size) {
  var search = ""

  live options = List.filled_by(plan.links.size, link => Option {
    value: "{link}",
    label: link_name(plan, link),
  })

  fn hang(chosen: List<Option>) {
    document.change(
      it => for link in 0..it.links.size {
        it.set_on_mast(link, index, chosen.any(option => option.value == "{link}"))
      }
    )
  }

  mast = plan.masts.get(index) else return

  <Title text={mast.name}/>
  <label>
    "Name"
    <input
      id="name"
      maxlength="20"
      value={"{mast.name}"}
      on.change={document.change(it => it.rename_mast(index, read_name(value)))}
    />
  </label>
  <div class="field" on.mount={delete_key.hold_back_in(element)}>
    <label for="hung">"Links that fail with it"</label>
    <MultiSelect
      id="hung"
      placeholder="Add a link"
      chosen={@options.filter(
        option => option.value.to_int() is some(link) and plan.links[link].masts.has(index)
      )}
      options={@options.filter(option => text_search.contains(option.label, @search))}
      on.search={@search = value}
      on.change={hang(value)}
    />
  </div>
  <Actions noun="mast" outage={Outage.mast(index)}/>
}

view LinkDetails(plan: Plan, index: Size) {
  link = plan.links.get(index) else return

  <Title text={link_name(plan, index)}/>
  <div class="numbers">
    <label>"Cost" <CostField index={index} link={link}/></label>
    <label>
      "Capacity, Mb/s" <CapacityField index={index} link={link} aria-label="Capacity, Mb/s"/>
    </label>
    <label>
      "Kind"
      <select value={link.medium} on.change={document.change(it => it.set_medium(index, value))}>
        for medium in Medium.all { <option value={medium.name}>{medium.label}</option> }
      </select>
    </label>
    <UpgradeFields index={index}/>
  </div>
  <div class="masts">
    for i, mast in plan.masts key i {
      <label>
        <input
          type="checkbox"
          checked={link.masts.has(Size(i))}
          on.change={document.change(it => it.set_on_mast(index, i, checked))}
        />
        "On {mast.name}"
      </label>
    }
  </div>
  <div>
    <p class="hint">{dated(timeline.year, outage_name(plan, viewing.outage))}</p>
    for lane in 2 * index..2 * index + 2 { <LaneLoad plan={plan} link={link} lane={lane}/> }
  </div>
  <Actions noun="link" outage={Outage.link(index)}/>
}

view LaneLoad(plan: Plan, link: Link, lane: Size) {
  load = viewing.routing.loads.get(lane) else return
  fullness = fullness_of(load, link.capacity)

  <div class="lane level-{level_of(fullness).name}">
    <PhraseView phrase={lane_name(plan, lane)}/>
    <span>"{mbps(load)} Mb/s "<strong class="load">{percent(fullness)}</strong></span>
    <span class="gauge"><span style.width="{min(fullness, full) * 100 / full}%"></span></span>
  </div>
}

view Title(text: Str) {
  <header>
    <h3>{text}</h3>
    <button class="ghost icon small" aria-label="Close" on.click={selection.clear()}>
      <Icon name={icons.x}/>
    </button>
  </header>
}

view Actions(noun: Str, outage: Outage? = none) {
  <div class="actions">
    if outage is some(failure) {
      is_out = viewing.outage == failure
      <button class="small" on.click={viewing.show(if is_out { :nothing } else { failure })}>
        <Icon name={if is_out { icons.zap } else { icons.zap_off }}/>
        if is_out { "Restore this {noun}" } else { "Fail this {noun}" }
      </button>
    }
    <button class="small ghost remove" on.click={selection.remove_chosen()}>
      <Icon name={icons.trash_2}/>"Remove {noun}"
    </button>
  </div>
}
