// The page's state, and the changes that its controls make.
import ./ancestry { Id }
import ./family { you }
import ./interview { Answer, Interview }
import ./prompts
import ./store
import ./words { Sex, Word }

pub var is_editing = false
pub var is_listing = false

// Whose terms the page shows. It goes back to you whenever the family changes, or a word is said.
pub var viewer: Id = you

pub live state = store.state
pub live is_save_unreadable = store.is_unreadable
pub live can_undo = store.history.can_undo()
pub live can_redo = store.history.can_redo()
pub live can_start_over = store.has_anything_to_clear
pub live prompt = prompts.next(@state)
pub live is_fresh = @state.family.everyone().size == 1 and @prompt is none

// The heading of whatever the page is asking or saying, which gets the focus after each step.
pub const heading_id: Literal = "heading"

pub fn say(chain: [Word]) {
  see_from(you)
  change((edit next) => next.say(chain))
}

pub fn start_chain(chain: [Word]) {
  see_from(you)
  change((edit next) => {
    next.go_to(you)
    next.say(chain)
  })
}

pub fn start_from(name: Str, chain: [Word]) {
  see_from(you)
  change((edit next) => next.start_from(name, chain))
}

pub fn answer(chosen: Answer) {
  claim before Interview.answer(_, given) { given == chosen }

  change((edit next) => next.answer(chosen))
}

pub fn go_to(person: Id) { change((edit next) => next.go_to(person)) }

pub fn start_over() {
  see_from(you)
  store.clear()
  Window.focus(heading_id)
}

pub fn see_from(person: Id) { @viewer = person }

pub fn open_editor() { @is_editing = true }

pub fn close_editor() { @is_editing = false }

pub fn open_list() { @is_listing = true }

pub fn close_list() { @is_listing = false }

pub fn set_details(person: Id, name: Str, sex: Sex) {
  change((edit next) => next.set_details(person, name, sex))
}

pub fn remove(person: Id) {
  claim before Interview.remove(_, given) { given == person }

  change((edit next) => next.remove(person))
}

pub fn undo() {
  reset_viewer_for(store.history.past.last() else return)
  store.undo()
}

pub fn redo() {
  reset_viewer_for(store.history.future.last() else return)
  store.redo()
}

// The change is made to a copy, so one that fails leaves nothing half done.
fn change<E>(make: fn(edit Interview) fails E) {
  var next = copy @state
  make(edit next)
  if next != @state {
    reset_viewer_for(next)
    store.take_step(next)
  }

  Window.focus(heading_id)
}

fn reset_viewer_for(next: Interview) {
  if next.family != @state.family or not next.words.is_empty() { see_from(you) }
}

// In another tab's interview, the editor may be about someone else, and a question may be open.
pub fn reset_page() {
  close_editor()
  close_list()
  see_from(you)
}
