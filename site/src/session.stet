// The page's state, and the changes that its controls make.
import ./ancestry { Id }
import ./interview { Answer, Interview }
import ./prompts
import ./words { Word }

pub var state = Interview()

pub live prompt = prompts.next(@state)
pub live is_fresh = @state.family.people.size == 1 and @prompt is none

// The heading of whatever the page is asking or saying, which gets the focus after each step.
pub const heading_id: Literal = "heading"

pub fn say(chain: [Word]) { change((edit next) => next.say(chain)) }

pub fn answer(chosen: Answer) { change((edit next) => next.answer(chosen)) }

pub fn go_to(person: Id) { change((edit next) => next.go_to(person)) }

// The change is made to a copy, so one that fails leaves nothing half done.
fn change<E>(make: fn(edit Interview) fails E) {
  var next = copy @state
  make(edit next)
  @state = next
  Window.focus(heading_id)
}
