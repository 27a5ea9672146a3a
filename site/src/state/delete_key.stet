// When Delete and Backspace remove what's selected. Like any shortcut, they aren't heard in a text
// field, a menu or the help. All else that holds them back is here.
import browser
import ./selection { Thing }

// What has the keyboard's focus. Only a part of the plan can be mistaken for what's selected.
pub type Focus = thing(Thing) | traffic | other

var focus = Focus.other

// What selection.choice_count was when the focus last moved.
var choice_count_at_move = 0

// This lasts from any typing until a click or a move of the focus, even if the field has left the
// screen.
var is_typing = false

// Drawing a link selects it and leaves the focus on a router, so only a move since then counts.
live has_moved_away = @choice_count_at_move == selection.choice_count and match @focus {
  :thing(thing) => thing != selection.chosen
  :traffic => true
  :other => false
}

// A Mac's delete key is called Backspace.
pub fn matches(key: Str) -> Bool { key is "Delete" | "Backspace" }

pub fn press() {
  if not @is_typing and not @has_moved_away { selection.remove_chosen() }
}

// A MultiSelect has its own use for Backspace, which takes off its last choice. After typing, this
// keeps the keys from it, though they still edit its text.
pub fn hold_back_in(field: HTMLElement) {
  field.on_keydown(
    event => if @is_typing and matches(event.key) { event.stop_propagation() },
    capture: true,
  )
}

// These listeners hear each event before any of the page's handlers or widgets does.
pub fn watch_typing() {
  document.on_input(event => note_entry(event), capture: true)
  document.on_change(event => note_entry(event), capture: true)
  document.on_click(_ => @is_typing = false, capture: true)
  document.on_focusin(event => note_focus_arriving(event), capture: true)
}

fn note_entry(event: Event) {
  field = event.target?.as<HTMLInputElement>() else return
  if field.type != "checkbox" { @is_typing = true }
}

// Each control that stands for a part of the plan calls this as it gets the focus.
pub fn note_focus(now: Focus) {
  if now != @focus {
    (@focus, @choice_count_at_move) = (now, selection.choice_count)
  }
}

// Only the person's own moves count, and the browser makes two others.
// - A look at another window takes the focus out of the document, and brings it back from nowhere.
// - When a control is taken away, the focus comes from nowhere to whatever was round it. Page calls
//   this from on.focusout, which unlike a listener isn't run for that control.
pub fn note_focus_leaving() {
  if document.has_focus() { note_focus(:other) }
}

// Neither of those takes the focus from a field to a button.
fn note_focus_arriving(event: FocusEvent) {
  is_on_button = event.target?.as<Element>()?.matches("button, [role=button]") == true
  if event.related_target is not none or is_on_button { @is_typing = false }
}
