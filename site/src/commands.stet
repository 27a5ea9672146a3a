// The keyboard's shortcuts.
import widgets/shortcuts
import ./state/delete_key
import ./state/document
import ./state/drawing { Tool }
import ./state/selection
import ./state/viewing

pub type Shortcut = previous | next | tour | tool(Tool) | remove | cancel | undo | redo | help

pub const all: List<shortcuts.Command<Shortcut>> = [
  command(:previous, "Show the outage before", "["),
  command(:next, "Show the next outage", "]"),
  command(:tour, "Fail each in turn", "p"),
  command(:tool(:router), "Add routers", "r"),
  command(:tool(:link(:undersea)), "Add undersea links", "u"),
  command(:tool(:link(:microwave)), "Add microwave links", "w"),
  command(:tool(:link(:satellite)), "Add satellite links", "s"),
  command(:tool(:mast), "Add a mast", "m"),
  command(:remove, "Remove what's selected", "delete"),
  command(:cancel, "Cancel", "escape"),
  command(:undo, "Undo", "mod+z"),
  command(:redo, "Redo", "mod+shift+z"),
  command(:help, "Show this help", "?"),
]

fn command(id: Shortcut, label: Str, keys: shortcuts.Keys) -> shortcuts.Command<Shortcut> {
  shortcuts.Command { id, label, keys }
}

pub var is_help_open = false
var listener = shortcuts.Listener()

pub fn press(event: KeyEvent) {
  // An open menu passes on the keys that it has no use for, and they aren't meant for the chart.
  if not Window.find("[role=menu]", "role").is_empty() { return }

  key = if delete_key.matches(event.key) { KeyEvent { ..event, key: "Delete" } } else { event }
  if @listener.press(key, all) is some(shortcut) { run(shortcut) }
}

pub fn run(shortcut: Shortcut) {
  match shortcut {
    :previous => viewing.step(-1)
    :next => viewing.step(1)
    :tour => viewing.toggle_tour()
    :tool(tool) => drawing.pick_tool(tool)
    :remove => delete_key.press()
    :cancel => cancel()
    :undo => document.step_back()
    :redo => document.step_forward()
    :help => @is_help_open = true
  }
}

pub fn close_help() { @is_help_open = false }

// Each press backs out of one thing.
fn cancel() {
  if viewing.preview is not none or viewing.followed is not none {
    return viewing.show_whole_plan()
  }

  if not drawing.cancel() { selection.clear() }
}
