// The page's state, and the changes that its controls make.
import storage
import ./ancestry { Id }
import ./family { you }
import ./history { History }
import ./interview { Answer, Interview }
import ./prompts
import ./saving
import ./words { Sex, Word }

const interview_key = "interview"
const steps_key = "steps"

pub var is_editing = false
pub var is_listing = false

// Whose terms the page shows. It goes back to you whenever the family changes, or a word is said.
pub var viewer: Id = you

live saved = storage.slot(
  interview_key,
  Interview(),
  from_text: saving.read,
  on.outside_change: follow_other_tab(),
)

// What else is stored, which another tab can change without changing the interview.
live other_tabs = storage.watch("", on.outside_change: follow_other_steps())
var stored_steps = Storage.get(:local, steps_key)
var is_copy_stored = Storage.keys(:local).any(is_set_aside)

pub live state = saving.resumed(@saved.value)
pub var history = saved_steps(@saved.value) else History {}
pub live is_save_unreadable = @saved.is_unreadable
pub live prompt = prompts.next(@state)
pub live is_fresh = @state.family.everyone().size == 1 and @prompt is none

// An empty page may still have a family in its steps, or in a save that can't be read.
pub live can_start_over = not @state.is_cleared()
  or @history.can_redo()
  or @stored_steps is not none
  or @is_save_unreadable
  or @is_copy_stored

// The heading of whatever the page is asking or saying, which gets the focus after each step.
pub const heading_id: Literal = "heading"

pub fn say(chain: [Word]) {
  see_from(you)
  change((edit next) => next.say(chain))
}

pub fn start_chain(chain: [Word]) {
  see_from(you)
  change((edit next) => {
    next.go_to(you)
    next.say(chain)
  })
}

pub fn start_from(name: Str, chain: [Word]) {
  see_from(you)
  change((edit next) => next.start_from(name, chain))
}

pub fn answer(chosen: Answer) {
  claim before Interview.answer(_, given) { given == chosen }

  change((edit next) => next.answer(chosen))
}

pub fn go_to(person: Id) { change((edit next) => next.go_to(person)) }

pub fn start_over() {
  if @state.is_cleared() { @history.future.clear() } else { record_step() }
  step_forward(Interview())
  Window.focus(heading_id)
}

pub fn see_from(person: Id) { @viewer = person }

pub fn open_editor() { @is_editing = true }

pub fn close_editor() { @is_editing = false }

pub fn open_list() { @is_listing = true }

pub fn close_list() { @is_listing = false }

pub fn set_details(person: Id, name: Str, sex: Sex) {
  change((edit next) => next.set_details(person, name, sex))
}

pub fn remove(person: Id) {
  claim before Interview.remove(_, given) { given == person }

  change((edit next) => next.remove(person))
}

// This tab's steps are out of date, the editor may now be about someone else, and a question may be
// open.
fn follow_other_tab() {
  @history = History {}
  close_editor()
  close_list()
  see_from(you)
}

fn follow_other_steps() {
  if Storage.get(:local, steps_key) != @stored_steps { @history = History {} }
  note_what_is_stored()
}

fn note_what_is_stored() {
  @stored_steps = Storage.get(:local, steps_key)
  @is_copy_stored = Storage.keys(:local).any(is_set_aside)
}

// The slot keeps a copy of what it couldn't read under such a key.
fn is_set_aside(key: Text) -> Bool { key.starts_with("{interview_key}.") }

pub fn undo() {
  var next = copy @state
  if @history.undo(edit next) { save(next) }
}

pub fn redo() {
  var next = copy @state
  if @history.redo(edit next) { step_forward(next) }
}

// The change is made to a copy, so one that fails leaves nothing half done.
fn change<E>(make: fn(edit Interview) fails E) {
  var next = copy @state
  make(edit next)
  if next != @state {
    record_step()
    step_forward(next)
  }

  Window.focus(heading_id)
}

// A tab that has dropped its own steps goes on from the saved ones. They're read only now, since a
// tab saves its steps after its interview, and checking them is slow.
fn record_step() {
  if @history == History {} { @history = saved_steps(@saved.value) else History {} }
  @history.record(@state)
}

// The only step forward to an empty interview is Start over, whether it's new or redone.
fn step_forward(next: Interview) {
  save(next)
  if next.is_cleared() { erase_leftovers() }
}

// The slot keeps the old text if a save is refused, or if it couldn't be read and so counts as an
// empty interview already.
fn erase_leftovers() {
  is_old_text_kept = @saved.has_failed or @is_save_unreadable
  for key in Storage.keys(:local) {
    if is_set_aside(key) or (key == interview_key and is_old_text_kept) {
      _ = Storage.set(:local, key, none)
    }
  }

  note_what_is_stored()
}

fn save(next: Interview) {
  if next.family != @state.family or not next.words.is_empty() { see_from(you) }

  // The family comes first, and the steps get whatever room it leaves.
  _ = Storage.set(:local, steps_key, none)
  @saved.set(next)
  var steps = @history.lasting(next)
  while not steps.is_empty()
      and not Storage.set(:local, steps_key, saving.write_steps(steps, next)) {
    steps = steps.halved()
  }

  note_what_is_stored()
}

fn saved_steps(interview: Interview) -> History? {
  saving.read_steps(try Storage.get(:local, steps_key), interview)
}
