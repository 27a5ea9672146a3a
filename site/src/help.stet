import icons { Icon }
import widgets/dialog
import widgets/shortcuts
import ./commands
import ./rules/plan { Medium }
import ./rules/sizes { sizes_of }

pub view Help() {
  <dialog.Dialog class="help" aria-label="How it works" on.close={commands.close_help()}>
    <header>
      <h2>"How it works"</h2>
      <button class="ghost icon" aria-label="Close help" on.click={commands.close_help()}>
        <Icon name={icons.x}/>
      </button>
    </header>
    <div class="halves">
      <div>
        <h3>"Routing"</h3>
        <ul>
          <li>
            "Traffic takes only the paths whose costs add up to the least. Routers don't look at capacity, so a cheap, thin link gets swamped."
          </li>
          <li>"Where next hops tie, a router divides the traffic equally among them."</li>
          <li>
            "Each link is failed alone, and then each mast, which takes all its links with it."
          </li>
          <li>
            "Traffic with no route is cut off. What's routed and what's cut off always add up to what's offered."
          </li>
        </ul>
        <h3>"Reading the chart"</h3>
        <ul>
          <li>
            "A link's tag has its cost, and then the load of its fuller direction. A thicker link has more capacity, and has all of it each way."
          </li>
          <li>"A figure such as +60 Mb/s is what the failure has added in that direction."</li>
          <li>
            "An overloaded link is shown passing on all that it's given. So the loads after it are what would be needed, and not what would get through."
          </li>
        </ul>
        <h3>"Looking ahead"</h3>
        <ul>
          <li>
            "Choose a year under the chart to see its traffic and capacities. Each is labeled with its worst load in any outage. Fields still edit today's figures."
          </li>
          <li>
            "To buy has the plan's growth, and each link that goes over the planning limit. Book gives that link its size to order, in the year it's due."
          </li>
          <li>
            "That's the first size that meets its need, or the link's own upgrade if Book only brings that forward. If even the largest would leave it over the limit, the row shows that size but can't be booked, so add another link. You can still type any capacity yourself."
          </li>
        </ul>
        <h3>"Sizes that are sold, in Mb/s"</h3>
        <ul class="sizes">
          for medium in Medium.all {
            sizes = sizes_of(medium).map(size => size.with_commas()).join("; ")
            <li>"{medium.label}: {sizes}"</li>
          }
        </ul>
      </div>
      <div>
        <h3>"Keys"</h3>
        <shortcuts.Sheet commands={commands.all}/>
      </div>
    </div>
    <p class="muted">
      "The islands are real, but the links and the traffic are imagined. Your plan is saved in this browser."
    </p>
  </dialog.Dialog>
}
