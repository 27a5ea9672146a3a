// The router, mast or link that's open in the inspector.
import widgets/toasts
import ../rules/plan { Plan }
import ../words/names { link_name }
import ./document { Pinned, pin, unpin }

pub type Thing = router(Size) | mast(Size) | link(Size)

// What has the keyboard's focus. Only a part of the plan can be mistaken for what's selected.
pub type Focus = thing(Thing) | traffic | other

var choice: Pinned<Thing>? = none
var focus = Focus.other
var has_focus_moved = false

// This counts the times that something has been selected, even if it already was.
pub var choice_count = 0

pub live chosen = unpin(@choice)

// Drawing a link selects it and leaves the focus on a router, so only a move since then counts.
pub live has_moved_away = @has_focus_moved and match @focus {
  :thing(thing) => thing != @chosen
  :traffic => true
  :other => false
}

pub fn choose(thing: Thing) {
  @choice_count += 1
  (@choice, @has_focus_moved) = (pin(thing), false)
}

pub fn note_focus(now: Focus) {
  if now != @focus { (@focus, @has_focus_moved) = (now, true) }
}

pub fn clear() { @choice = none }

pub fn remove_chosen() {
  thing = copy (@chosen else return)
  name = name_of(document.plan, thing)
  is_removed = document.change(plan => match thing {
    :router(index) => plan.remove_router(index)
    :mast(index) => plan.remove_mast(index)
    :link(index) => plan.remove_link(index)
  })

  if not is_removed { return }
  toasts.show(
    if thing is :router(_) {
      "Removed {name}, with its links and traffic."
    } else {
      "Removed {name}."
    }
  )
}

fn name_of(plan: Plan, thing: Thing) -> Text {
  match thing {
    :router(index) => "{plan.routers[index].name}"
    :mast(index) => "{plan.masts[index].name}"
    :link(index) => "the {link_name(plan, index)}"
  }
}
