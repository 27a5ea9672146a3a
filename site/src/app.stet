import ./chart/chart { Chart }
import ./rules/routing { route }
import ./rules/tonga { tonga }

view Page() {
  live plan = tonga()

  <div class="app">
    <header class="top"><h1>"Island Link Cost Planner"</h1></header>
    <main class="stage"><Chart plan={@plan} routing={route(@plan, :nothing)}/></main>
  </div>
}
