// Once someone has been typing, Delete and Backspace edit their text or do nothing. That lasts
// until they click or move the focus, even if the field has left the screen.
import browser

var is_typing = false

// These listeners hear each event before any of the page's handlers or widgets does.
pub fn guard_typing() {
  document.on_input(event => note_entry(event), capture: true)
  document.on_change(event => note_entry(event), capture: true)
  document.on_click(_ => @is_typing = false, capture: true)
  document.on_focusin(event => if is_own_move(event) { @is_typing = false }, capture: true)
  window.on_keydown(
    event => if @is_typing and event.key is "Backspace" | "Delete" { event.stop_propagation() },
    capture: true,
  )
}

fn note_entry(event: Event) {
  field = event.target?.as<HTMLInputElement>() else return
  if field.type != "checkbox" { @is_typing = true }
}

// When a field is taken away, the focus comes from nowhere to whatever was round it. It comes from
// nowhere on a return from another window too, but neither of those takes it to a button.
fn is_own_move(event: FocusEvent) -> Bool {
  event.related_target is not none
    or event.target?.as<Element>()?.matches("button, [role=button]") == true
}
