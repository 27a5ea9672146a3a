import icons { Icon }
import ./commands
import ./plan_menu { PlanMenu }
import ./state/document
import ./tools { Tools }

pub view TopBar() {
  <header class="top dark">
    <h1><Icon name={icons.radio_tower}/>"Island Link Cost Planner"</h1>
    <Tools/>
    <button
      class="ghost icon"
      aria-label="Undo"
      data-tip="Undo"
      disabled={not document.can_undo}
      on.click={document.step_back()}
    >
      <Icon name={icons.undo_2}/>
    </button>
    <button
      class="ghost icon"
      aria-label="Redo"
      data-tip="Redo"
      disabled={not document.can_redo}
      on.click={document.step_forward()}
    >
      <Icon name={icons.redo_2}/>
    </button>
    <PlanMenu/>
    <button
      class="ghost icon"
      aria-label="Help"
      data-tip="How it works"
      on.click={commands.run(:help)}
    >
      <Icon name={icons.circle_help}/>
    </button>
  </header>
}
