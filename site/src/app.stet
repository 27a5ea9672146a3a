import widgets/tooltips { Tooltips }
import ./chart/chart { Chart }
import ./chart/headline { Headline }
import ./chart/strip { Strip }
import ./panel/panel { Panel }

view Page() {
  <div class="app">
    <header class="top"><h1>"Island Link Cost Planner"</h1></header>
    <main class="stage dark">
      <Headline/>
      <Chart/>
      <Strip/>
    </main>
    <Panel/>
    <Tooltips/>
  </div>
}
