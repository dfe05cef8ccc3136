import ./family { you }
import ./interview { Interview }
import ./interviewee { told }
import ./kin_builder { child_of, parent_of, spouse_of }
import ./kinship
import ./prompts
import ./tangled { tangled_family }
import ./words { Kin, routes }

fn yours(family: Family, kin: Kin, sex: Sex) -> List<Id> { people(family, [you], routes(kin), sex) }

test "full, half and step are told apart by the recorded parents and marriages" {
  var family = Family()
  (mother, father) = (parent_of(edit family, you, :female), parent_of(edit family, you, :male))
  family.record(:married, mother, father)
  second_wife = spouse_of(edit family, father, :female)
  full = child_of(edit family, [mother, father], :female)
  half = child_of(edit family, [second_wife, father], :unstated)
  step = child_of(edit family, [second_wife], :female)

  expect yours(family, :sibling, :female) == [full, half]
  expect yours(family, :sibling, :male) == [half]
  expect yours(family, :half_sibling, :female) == [half]
  expect yours(family, :stepsibling, :female) == [step]
  expect yours(family, :stepparent, :unstated) == [second_wife]
  expect people(family, [second_wife], routes(:stepchild), :female) == [you, full]
}

test "a parent whom nobody has mentioned doesn't fit" {
  expect yours(told("brother", ["Both parents"]).family, :parent, each(Sex.all)).is_empty()
}

test "whoever a word adds, in any of its meanings, fits that word and no other" {
  word = Word { kin: each(Kin.all), sex: :female }
  for reading in word.readings() {
    var interview = Interview()
    interview.say([word])
    if word.readings().size > 1 { interview.answer(:meaning(reading)) }
    while prompts.next(interview) is some(prompt) {
      interview.answer(prompt.choices.filter(choice => choice.answer.merges().is_empty())[0].answer)
    }

    fitted = Kin.all.filter(kin => yours(interview.family, kin, :female).has(interview.current()))
    expect fitted == if word.kin == :half_sibling { [:sibling, :half_sibling] } else { [word.kin] }
    expect not yours(interview.family, word.kin, :male).has(interview.current())
  }
}

test "in any family, someone whose term is a word fits that word" (seed: u64) {
  set_time_limit(120s)
  family = tangled_family(seed)
  for id in family.everyone() {
    for found in kinship.between(family, you, id) {
      term = found.term.text(:unstated).replace("first ", "")
      kin = Kin.all.first_where(kin => kin.unstated == term) else continue
      expect yours(family, kin, family.people[id].sex).has(id)
    }
  }

  expect Kin.all.all(kin => not yours(family, kin, :unstated).has(you))
}
