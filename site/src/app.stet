import widgets/toasts { ToastList }
import widgets/tooltips { Tooltips }
import ./chart/chart { Chart }
import ./chart/headline { Headline }
import ./chart/strip { Strip }
import ./panel/panel { Panel }
import ./top_bar { TopBar }

view Page() {
  <div class="app">
    <TopBar/>
    <main class="stage dark">
      <Headline/>
      <Chart/>
      <Strip/>
    </main>
    <Panel/>
    <Tooltips/>
    <ToastList/>
  </div>
}
