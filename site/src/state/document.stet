// The plan that's being worked on, which is saved at each change.
import storage
import extra/undo
import widgets/toasts
import ../rules/naming { read_mending_names }
import ../rules/plan { Plan, Refusal }
import ../rules/shelf { Shelf, Shelved, read_shelf }
import ../rules/tonga { tonga }
import ../words/sentences { explain }

// The edition goes up when the whole plan is replaced, so that Undo can tell that from an edit.
data Version { plan: Plan, edition: Int }

var history = undo.History<Version>.new(max_steps: 200)
var edition = 0

// These two count the changes to the plan, and those that may have renumbered what's in it.
pub var revision = 0
pub var numbering = 0

// This counts the times that a whole plan has been opened, or brought back by Undo or Redo.
pub var opening = 0

// The page used to save in :local, which loses the last minute if the browser is killed. A plan
// that's there stands in until the next edit is saved.
var old_text = Storage.get(:local, "plan")
live old_plan = read_mending_names(@old_text else "")

// The page once opened files whose names repeat or are blank. What it saved of one may be the only
// copy of someone's work, so that's mended and not refused.
live saved = storage.slot(
  "plan",
  @old_plan else tonga(),
  from_text: read_mending_names,
  area: :unsent,
  on.outside_change: take_other_tabs_plan(),
)

// Undo doesn't outlast the tab, so a plan that's replaced is saved here too.
live shelf = storage.slot("shelf", Shelf {}, from_text: read_shelf, area: :unsent)

pub live plan = @saved.value
pub live shelved = @shelf.value.items.filter(item => item.plan != @plan)
live version = Version { plan: @plan, edition: @edition }
pub live can_undo = @history.can_undo()
pub live can_redo = @history.can_redo()

task report_damage {
  is_old_one_unreadable = @old_text is not none and @old_plan is none
  if @saved.is_unreadable or (@saved.found is none and is_old_one_unreadable) {
    stand_in = if @old_plan is none { "the example" } else { "an earlier one" }
    toasts.show(
      "The plan that was saved here couldn't be read, so this is {stand_in}.",
      kind: :warning,
      duration: 0s,
    )
  }
}

// Makes an edit as one step of Undo. If it's refused, this says why and returns false.
pub fn change(make_change: fn(edit Plan) fails Refusal) -> ignorable Bool {
  var next = copy @version
  @history.change(edit next, it => make_change(edit it.plan)) catch refusal {
    toasts.show(explain(refusal), kind: :warning)
    return false
  }

  // What's added goes at the end of its list, so only a removal renumbers anything.
  save(next, is_renumbered: next.plan.counts() < @plan.counts())
}

pub fn replace_with(other: Plan) -> Bool {
  if other == @plan {
    @opening += 1
    return true
  }

  if @plan != Plan() and @plan != tonga() {
    replaced = Shelved { plan: @plan, at: Clock.now() }
    @shelf.change(it => it.put(replaced))
  }

  @history.record(@version)
  save(Version { plan: other, edition: @edition + 1 }, is_renumbered: true)
}

pub fn step_back() {
  var earlier = copy @version
  if @history.undo(edit earlier) { restore(earlier) }
}

pub fn step_forward() {
  var later = copy @version
  if @history.redo(edit later) { restore(later) }
}

fn restore(other: Version) {
  save(other, is_renumbered: other.edition != @edition or other.plan.counts() != @plan.counts())
}

fn save(next: Version, is_renumbered: Bool) -> ignorable Bool {
  // A tab that was asleep hasn't heard what another has saved, and would erase it.
  known = @revision
  @saved.read_again()
  if @revision != known {
    toasts.show(
      "Another tab had changed the plan. This is the latest, so try that again.",
      kind: :warning,
    )
    return false
  }

  @revision += 1
  if is_renumbered { @numbering += 1 }
  if next.edition != @edition { @opening += 1 }
  @edition = next.edition
  @saved.set(next.plan)
  true
}

fn take_other_tabs_plan() {
  @history.clear()  // Undo would erase the other tab's work.
  @revision += 1
  @numbering += 1
  @opening += 1
}

// Routers, masts and links are known by their positions, which move when one is removed. So state
// that names one is pinned to the numbering of its time, and is forgotten once that has changed.
pub type Pinned<T> { value: T, numbering: Int }

pub fn pin<T: Owned>(take value: T) -> Pinned<T> { Pinned { value, numbering: @numbering } }

pub fn unpin<T: Copy + Owned>(pinned: Pinned<T>?) -> T? {
  if pinned is some(found) and found.numbering == @numbering { found.value } else { none }
}
