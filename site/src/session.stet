// The page's state, and the changes that its controls make.
import storage
import ./ancestry { Id }
import ./family { you }
import ./history { History }
import ./interview { Answer, Interview }
import ./prompts
import ./saving
import ./words { Sex, Word }

const interview_key = "interview"
const steps_key = "steps"

pub var is_editing = false
pub var is_listing = false

// Whose terms the page shows. It goes back to you whenever the family changes, or a word is said.
pub var viewer: Id = you

live saved = storage.slot(
  interview_key,
  Interview(),
  from_text: saving.read,
  on.outside_change: follow_other_tab(),
)

// Another tab can change the steps and leave the interview as it was.
live other_tabs = storage.watch(steps_key, on.outside_change: follow_other_steps())
var steps_last_seen = Storage.get(:local, steps_key)

pub live state = saving.resumed(@saved.value)
pub var history = saved_steps(@saved.value) else History {}
pub live is_save_unreadable = @saved.is_unreadable
pub live prompt = prompts.next(@state)
pub live is_fresh = @state.family.everyone().size == 1 and @prompt is none

// A family that's been undone to the start, or removed one by one, is still in the stored steps.
pub live can_start_over = @state != Interview() or @history.can_redo()

// The heading of whatever the page is asking or saying, which gets the focus after each step.
pub const heading_id: Literal = "heading"

pub fn say(chain: [Word]) {
  see_from(you)
  change((edit next) => next.say(chain))
}

pub fn start_chain(chain: [Word]) {
  see_from(you)
  change((edit next) => {
    next.go_to(you)
    next.say(chain)
  })
}

pub fn start_from(name: Str, chain: [Word]) {
  see_from(you)
  change((edit next) => next.start_from(name, chain))
}

pub fn answer(chosen: Answer) {
  claim before Interview.answer(_, given) { given == chosen }

  change((edit next) => next.answer(chosen))
}

pub fn go_to(person: Id) { change((edit next) => next.go_to(person)) }

pub fn start_over() {
  if @state == Interview() { @history.future.clear() } else { record_step() }
  step_forward(Interview())
  Window.focus(heading_id)
}

pub fn see_from(person: Id) { @viewer = person }

pub fn open_editor() { @is_editing = true }

pub fn close_editor() { @is_editing = false }

pub fn open_list() { @is_listing = true }

pub fn close_list() { @is_listing = false }

pub fn set_details(person: Id, name: Str, sex: Sex) {
  change((edit next) => next.set_details(person, name, sex))
}

pub fn remove(person: Id) {
  claim before Interview.remove(_, given) { given == person }

  change((edit next) => next.remove(person))
}

// This tab's steps are out of date, the editor may now be about someone else, and a question may be
// open.
fn follow_other_tab() {
  @history = History {}
  close_editor()
  close_list()
  see_from(you)
}

fn follow_other_steps() {
  steps = Storage.get(:local, steps_key)
  if steps != @steps_last_seen { @history = History {} }
  @steps_last_seen = steps
}

pub fn undo() {
  var next = copy @state
  if @history.undo(edit next) { save(next) }
}

pub fn redo() {
  var next = copy @state
  if @history.redo(edit next) { step_forward(next) }
}

// The change is made to a copy, so one that fails leaves nothing half done.
fn change<E>(make: fn(edit Interview) fails E) {
  var next = copy @state
  make(edit next)
  if next != @state {
    record_step()
    step_forward(next)
  }

  Window.focus(heading_id)
}

// A tab that has dropped its own steps goes on from the saved ones. They're read only now, since a
// tab saves its steps after its interview, and checking them is slow.
fn record_step() {
  if @history == History {} { @history = saved_steps(@saved.value) else History {} }
  @history.record(@state)
}

// The only step forward to an empty interview is Start over, whether it's new or redone.
fn step_forward(next: Interview) {
  save(next)
  if next == Interview() { erase_leftovers() }
}

// The slot sets aside what it couldn't read, and keeps the old family if a save is refused.
fn erase_leftovers() {
  for key in Storage.keys(:local) {
    if key.starts_with("{interview_key}.") or (key == interview_key and @saved.has_failed) {
      _ = Storage.set(:local, key, none)
    }
  }
}

fn save(next: Interview) {
  if next.family != @state.family or not next.words.is_empty() { see_from(you) }

  // The family comes first, and the steps get whatever room it leaves.
  _ = Storage.set(:local, steps_key, none)
  @saved.set(next)
  var steps = @history.lasting(next)
  while steps != History {}
      and not Storage.set(:local, steps_key, saving.write_steps(steps, next)) {
    steps = steps.halved()
  }

  @steps_last_seen = Storage.get(:local, steps_key)
}

fn saved_steps(interview: Interview) -> History? {
  saving.read_steps(try Storage.get(:local, steps_key), interview)
}
