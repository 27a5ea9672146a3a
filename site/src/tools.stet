// The row of drawing tools.
import icons { Icon }
import ./chart/links { icon_of }
import ./rules/plan { Medium }
import ./state/drawing { Tool }

pub view Tools() {
  <div class="tools" role="group" aria-label="Tools">
    <ToolButton tool={Tool.select} label="Select" icon={icons.mouse_pointer_2}/>
    <span class="caption">"Add"</span>
    <ToolButton tool={Tool.router} label="Router" icon={icons.router}/>
    for medium in Medium.all {
      <ToolButton tool={Tool.link(medium)} label={medium.label} icon={icon_of(medium)}/>
    }
    <ToolButton tool={Tool.mast} label="Mast" icon={icons.radio_tower}/>
  </div>
}

view ToolButton(tool: Tool, label: Str, icon: icons.Drawing) {
  <button
    class="ghost small"
    aria-pressed={drawing.tool == tool}
    on.click={drawing.pick_tool(tool)}
  >
    <Icon name={icon}/><span>{label}</span>
  </button>
}
