import widgets/toasts { ToastList }
import widgets/tooltips { Tooltips }
import ./chart/chart { Chart }
import ./chart/headline { Headline }
import ./chart/strip { Strip }
import ./chart/year_picker { YearPicker }
import ./commands
import ./help { Help }
import ./panel/panel { Panel }
import ./state/delete_key
import ./state/timeline
import ./state/viewing
import ./top_bar { TopBar }

var has_opened = false

// On a phone, the lists that choose what the chart shows are a long way below it.
task keep_chart_in_sight {
  restart on timeline.year,
    viewing.outage,
    viewing.preview,
    viewing.followed.map(it => (it.from, it.to))

  if not replace(edit @has_opened, true) { return }
  await next_draw()
  Window.scroll_into_view("shown-year")
  Window.scroll_into_view("shown-outage")
  Window.scroll_into_view("chart-top")
}

view Page() {
  <div
    class="app"
    on.mount={delete_key.watch_typing()}
    on.keydown={commands.press(event)}
    on.focusout={delete_key.note_focus_leaving()}
  >
    <TopBar/>
    <main class="stage dark">
      <Headline/>
      <Chart/>
      <YearPicker/>
      <Strip/>
    </main>
    <Panel/>
    if commands.is_help_open { <Help/> }
    <Tooltips/>
    <ToastList/>
  </div>
}
