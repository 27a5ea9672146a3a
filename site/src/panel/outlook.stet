// The plan's settings for looking ahead.
import ../rules/plan { Outlook }
import ../state/document

fn set(outlook: Outlook) { document.change(it => it.set_outlook(outlook)) }

pub view OutlookFields(outlook: Outlook) {
  <section>
    <h3>"Look ahead"</h3>
    <div class="settings">
      <label>
        "Yearly growth, %"
        <input
          type="number"
          min="0"
          max="100"
          value={outlook.growth}
          on.change={set(Outlook { ..outlook, growth: value })}
        />
      </label>
      <label>
        "Years ahead"
        <input
          type="number"
          min="1"
          max="10"
          value={outlook.years}
          on.change={set(Outlook { ..outlook, years: value })}
        />
      </label>
      <label>
        "Planning limit, %"
        <input
          type="number"
          min="50"
          max="100"
          value={outlook.limit}
          on.change={set(Outlook { ..outlook, limit: value })}
        />
      </label>
    </div>
  </section>
}
