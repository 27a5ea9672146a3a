// The router, mast or link that's open in the inspector.
import widgets/toasts
import ../rules/plan { Plan }
import ../words/names { link_name }
import ./document { Pinned, pin, unpin }

pub type Thing = router(Size) | mast(Size) | link(Size)

var choice: Pinned<Thing>? = none

// This counts the times that something has been selected, even if it already was.
pub var choice_count = 0

pub live chosen = unpin(@choice)

pub fn choose(thing: Thing) {
  @choice = pin(thing)
  @choice_count += 1
}

pub fn clear() { @choice = none }

pub fn remove_chosen() {
  thing = copy (@chosen else return)
  name = name_of(document.plan, thing)
  is_removed = document.change(plan => match thing {
    :router(index) => plan.remove_router(index)
    :mast(index) => plan.remove_mast(index)
    :link(index) => plan.remove_link(index)
  })

  if not is_removed { return }
  toasts.show(
    if thing is :router(_) {
      "Removed {name}, with its links and traffic."
    } else {
      "Removed {name}."
    }
  )
}

fn name_of(plan: Plan, thing: Thing) -> Text {
  match thing {
    :router(index) => "{plan.routers[index].name}"
    :mast(index) => "{plan.masts[index].name}"
    :link(index) => "the {link_name(plan, index)}"
  }
}
