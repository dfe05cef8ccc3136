// Keeps the interview and its steps in the browser's storage, which every tab shares.
import storage
import ./history { History }
import ./interview { Interview }
import ./saving
import ./session

const interview_key = "interview"
const steps_key = "steps"

// What's stored beside the interview: its steps, and any copy that the slot has set aside.
data Extras { steps: Text?, has_copy: Bool }

live slot = storage.slot(
  interview_key,
  Interview(),
  from_text: saving.read,
  on.outside_change: follow_other_tab(has_new_interview: true),
)

// Another tab can also change the extras without changing the interview.
live watcher = storage.watch("", on.outside_change: follow_other_tab())

var extras = stored_extras()
pub var history = stored_history(@slot.value)
var is_behind = false

pub live state = saving.resumed(@slot.value)
pub live is_unreadable = @slot.is_unreadable

// An empty page may still have a family in its steps, or in a save that can't be read.
pub live has_anything_to_clear = not @state.is_cleared()
  or @history.can_redo()
  or @is_unreadable
  or @extras.steps is not none
  or @extras.has_copy

// When another tab saves, this one shows that tab's interview and falls behind. It drops its own
// steps, which are out of date, and so can't undo or redo until it takes a step of its own.
fn follow_other_tab(has_new_interview: Bool = false) {
  now = stored_extras()
  if has_new_interview or now.steps != @extras.steps {
    @history = History {}
    @is_behind = true
  }

  @extras = now
  if has_new_interview { session.reset_page() }
}

// A tab that has fallen behind catches up here, and goes on from the stored steps. They're read
// only now, since a tab saves its steps after its interview, and checking them is slow.
pub fn take_step(next: Interview) {
  if @is_behind { @history = stored_history(@slot.value) }
  @history.record(@state)
  step_forward(next)
}

// On a page that's already empty, there's no step to undo, and only the storage to clear.
pub fn clear() {
  if not @state.is_cleared() { return take_step(Interview()) }
  @history.future.clear()
  step_forward(Interview())
}

pub fn undo() {
  var next = copy @state
  if @history.undo(edit next) { save(next) }
}

pub fn redo() {
  var next = copy @state
  if @history.redo(edit next) { step_forward(next) }
}

// Start over leaves nothing stored, whether it's new or redone.
fn step_forward(next: Interview) {
  save(next)
  if next.is_cleared() { erase_leftovers() }
}

// The family comes first, and the steps get whatever room it leaves.
fn save(next: Interview) {
  _ = Storage.set(:local, steps_key, none)
  @slot.set(next)
  var steps = @history.lasting(next)
  while not steps.is_empty()
      and not Storage.set(:local, steps_key, saving.write_steps(steps, next)) {
    steps = steps.halved()
  }

  @extras = stored_extras()
  @is_behind = false
}

// The slot keeps the old text if a save is refused, or if it couldn't be read and so counts as a
// cleared interview already.
fn erase_leftovers() {
  is_old_text_kept = @slot.has_failed or @is_unreadable
  for key in Storage.keys(:local) {
    if is_set_aside(key) or (key == interview_key and is_old_text_kept) {
      _ = Storage.set(:local, key, none)
    }
  }

  @extras = stored_extras()
}

fn stored_extras() -> Extras {
  Extras { steps: Storage.get(:local, steps_key), has_copy: Storage.keys(:local).any(is_set_aside) }
}

// The slot keeps a copy of what it couldn't read under such a key.
fn is_set_aside(key: Text) -> Bool { key.starts_with("{interview_key}.") }

// Steps that are damaged, or are another interview's, count as none.
fn stored_history(interview: Interview) -> History {
  text = Storage.get(:local, steps_key) else return History {}
  saving.read_steps(text, interview) else History {}
}
