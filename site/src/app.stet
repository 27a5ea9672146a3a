import browser
import widgets/toasts { ToastList }
import widgets/tooltips { Tooltips }
import ./chart/chart { Chart }
import ./chart/headline { Headline }
import ./chart/strip { Strip }
import ./chart/year_picker { YearPicker }
import ./commands
import ./help { Help }
import ./panel/panel { Panel }
import ./state/selection
import ./state/timeline
import ./state/viewing
import ./top_bar { TopBar }
import ./typing_guard { guard_typing }

var has_opened = false

// On a phone, the lists that choose what the chart shows are a long way below it.
task keep_chart_in_sight {
  restart on timeline.year,
    viewing.outage,
    viewing.preview,
    viewing.followed.map(it => (it.from, it.to))

  if not replace(edit @has_opened, true) { return }
  await next_draw()
  Window.scroll_into_view("shown-year")
  Window.scroll_into_view("shown-outage")
  Window.scroll_into_view("chart-top")
}

// A look at another window doesn't move the focus, which comes back to where it was.
fn note_focus_leaving() {
  if browser.document.has_focus() { selection.note_focus(:other) }
}

view Page() {
  <div
    class="app"
    on.mount={guard_typing()}
    on.keydown={commands.press(event)}
    on.focusout={note_focus_leaving()}
  >
    <TopBar/>
    <main class="stage dark">
      <Headline/>
      <Chart/>
      <YearPicker/>
      <Strip/>
    </main>
    <Panel/>
    if commands.is_help_open { <Help/> }
    <Tooltips/>
    <ToastList/>
  </div>
}
