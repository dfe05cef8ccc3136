import json
import ./family { you }
import ./interview { Interview }
import ./interviewee { finished, tell, told }
import ./prompts
import ./removal
import ./words { Kin, Word }

fn as_older_save(family: Family) -> Family {
  json.decode<Family>(json.encode(family).replace("someone_else", "different_people"))
}

fn pairs(facts: [Fact]) -> List<(Id, Id)> { facts.map(fact => (fact.one, fact.other)) }

test "no reading of a word is taken for an answer" {
  word = Word { kin: each(Kin.all), sex: :female }
  for reading in word.readings() {
    var interview = Interview()
    interview.say([word])
    if word.readings().size > 1 { interview.answer(:meaning(reading)) }
    while prompts.next(interview) is some(prompt) { interview.answer(prompt.choices[0].answer) }
    expect all(interview.family).is_empty()
  }
}

test "in any interview, nothing that a link says is taken for an answer" (seed: u64) {
  set_time_limit(120s)
  family = finished(seed, 40).family
  expect all(family) == family.facts.filter(fact => fact.kind == :someone_else)
}

test "an older save's answer is found between two people who are each someone else's sibling" {
  (chain, meaning): (Str, List<Str>) = each(("brother", []), ("aunt", ["Your mother’s sister"]))
  var interview = told(chain, meaning + ["Both parents"])
  one = interview.current()
  tell(edit interview, chain, ["Someone else"] + meaning + ["Both parents"])
  expect pairs(all(as_older_save(interview.family))) == [(one, interview.current())]
}

test "a removal makes no answer of what a link said, and keeps an older save's answer" {
  var interview = told("wife Ann's son Tom", ["You"])
  tell(edit interview, "brother", ["Both parents"])
  one = interview.current()
  tell(edit interview, "brother", ["Someone else", "Both parents"])
  var family = as_older_save(interview.family)
  removal.remove(edit family, family.called("Tom")[0])
  expect family.knows(:different_people, you, family.called("Ann")[0])
  expect pairs(all(family)) == [(one, interview.current())]
}
