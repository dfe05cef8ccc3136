// Stand-ins for the user, who answer from a script or at random.
import random
import ./family { you }
import ./interview { Interview }
import ./merging
import ./phrase
import ./prompts
import ./removal
import ./words { Kin, Sex, Word }

// Starts a new chain, and picks each of the answers by its label.
pub fn tell(edit interview: Interview, chain: Str, labels: [Str]) {
  typed = phrase.read_in(interview.family, chain)
  if typed.start is :name(name) {
    interview.start_from(name, typed.words)
  } else {
    interview.go_to(you)
    interview.say(typed.words)
  }

  pick(edit interview, labels)
}

pub fn pick(edit interview: Interview, labels: [Str]) {
  for label in labels {
    prompt = prompts.next(interview) else panic("nothing was asked before {label}")
    choice = prompt.choices.first_where(choice => choice.label == label)
      else panic("{prompt.title} doesn't offer {label}")
    interview.answer(choice.answer)
  }
}

pub fn told(chain: Str, labels: [Str]) -> Interview {
  var interview = Interview()
  tell(edit interview, chain, labels)
  interview
}

// Does one of the things that the page allows. Merges by hand make the strangest families.
pub fn act_at_random(edit interview: Interview, edit rng: random.Rng) {
  if prompts.next(interview) is some(prompt) {
    interview.answer(prompt.choices[rng.below(prompt.choices.size)].answer)
    return
  }

  everyone = interview.family.everyone()
  someone = everyone[rng.below(everyone.size)]
  sex = Sex.all[rng.below(3)]
  name = ["", "", "", "", "Ann", "ANN", "Bo", "Cy"][rng.below(8)]
  match rng.below(11) {
    0 if not interview.family.called(name).is_empty() => interview.start_from(name, [])
    0 | 1 => interview.go_to(someone)
    2 => interview.set_details(someone, name, sex)
    3 | 4 => {
      ways = merging.by_hand(interview.family, someone, interview.current()) catch _ { return }
      interview.answer(:merge_by_hand(ways[rng.below(ways.size)]))
    }
    5 | 6 => interview.say([Word { kin: Kin.all[rng.below(Kin.all.size)], sex, name }])
    7 if someone != you and removal.cut_off_by(interview.family, someone).is_empty() =>
      interview.remove(someone)
    else => interview.say([Word { kin: Kin.all[rng.below(4)], sex, name }])
  }
}

// A random interview that has no question left open.
pub fn finished(seed: u64, actions: Int) -> Interview {
  var rng = random.new(seed)
  var interview = Interview()
  for _ in 0..actions { act_at_random(edit interview, edit rng) }
  while interview.question() is not none { act_at_random(edit interview, edit rng) }
  interview
}
