// The plan that's being worked on, which is saved at each change, and what each failure does to it.
import storage
import extra/undo
import widgets/toasts
import ../rules/plan { Plan, Refusal }
import ../rules/study { study_of }
import ../rules/tonga { tonga }
import ../words { explain }
import ./viewing

var history = undo.History<Plan>.new(max_steps: 200)

live saved = storage.slot("plan", tonga(), on.outside_change: take_other_tabs_plan())

pub live plan = @saved.value
pub live study = study_of(@plan)
pub live can_undo = @history.can_undo()
pub live can_redo = @history.can_redo()

task report_damage {
  if @saved.is_unreadable {
    toasts.show(
      "The plan that was saved here couldn't be read, so this is the example.",
      kind: :warning,
      duration: 0s,
    )
  }
}

// Makes an edit as one step of Undo. If the plan refuses it, this says why and returns false.
pub fn change(make_change: fn(edit Plan) fails Refusal) -> ignorable Bool {
  var next = copy @plan
  @history.change(edit next, it => make_change(edit it)) catch refusal {
    toasts.show(explain(refusal), kind: :warning)
    return false
  }

  save(next)
  true
}

pub fn step_back() {
  var earlier = copy @plan
  if @history.undo(edit earlier) { restore(earlier) }
}

pub fn step_forward() {
  var later = copy @plan
  if @history.redo(edit later) { restore(later) }
}

// Things are known by their positions, which may all have moved if one has come or gone.
fn restore(version: Plan) {
  if version.counts() != @plan.counts() { viewing.forget_positions() }
  save(version)
}

fn save(version: Plan) {
  viewing.end_trial()
  @saved.set(version)
}

// Undo would erase the other tab's work.
fn take_other_tabs_plan() {
  @history.clear()
  viewing.end_trial()
  viewing.forget_positions()
}
