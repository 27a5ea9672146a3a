import widgets/toasts { ToastList }
import widgets/tooltips { Tooltips }
import ./chart/chart { Chart }
import ./chart/headline { Headline }
import ./chart/strip { Strip }
import ./commands
import ./help { Help }
import ./panel/panel { Panel }
import ./top_bar { TopBar }

view Page() {
  <div class="app" on.keydown={commands.press(event)}>
    <TopBar/>
    <main class="stage dark">
      <Headline/>
      <Chart/>
      <Strip/>
    </main>
    <Panel/>
    if commands.is_help_open { <Help/> }
    <Tooltips/>
    <ToastList/>
  </div>
}
