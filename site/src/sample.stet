// The finished family that the first screen shows, to say what the page is for.
import ./interview { Interview }
import ./phrase
import ./prompts

pub const chain = "my grandmother’s brother’s stepdaughter"

pub fn finished() -> Interview {
  answered_simply() catch _ { panic("the sample is a possible family") }
}

fn answered_simply() -> Interview {
  var interview = Interview()
  interview.say(phrase.read(chain))
  while prompts.next(interview) is some(prompt) { interview.answer(prompt.choices[0].answer) }
  interview
}
