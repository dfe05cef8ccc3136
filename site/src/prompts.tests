import random
import ./denials
import ./interviewee { act_at_random, pick, tell, told }
import ./route
import ./words { Sex }

// The open question, or else the term that the interview has reached.
fn outcome(interview: Interview) -> Text {
  if next(interview) is some(prompt) { return prompt.title }
  route.text(interview.family, route.between(interview.family, you, interview.current()))
}

fn after(chain: Str, answers: [Str]) -> Text { outcome(told(chain, answers)) }

fn labels(interview: Interview) -> List<Text> {
  (next(interview)?.choices else []).map(choice => choice.label)
}

const no = "No, someone else"

expect after("father's son", []) == "Who is your father’s son?"
expect after("father's son", ["Someone else", "Both parents"]) == "brother"
expect after("father's son", ["Someone else", "Only your father"]) == "half-brother"
expect after("father's wife", ["Your father’s wife"]) == "mother"
expect after("father's wife", ["Someone else"]) == "stepmother"
expect after("father's wife's son", ["Someone else", "Your father"]) == "half-brother"
expect after("father's wife's son", ["Someone else", "Someone else"]) == "stepbrother"
expect after("stepbrother", ["Your father’s spouse’s son"]) == "stepbrother"
expect after("wife's daughter", ["You"]) == "daughter"
expect after("son's mother", ["Someone else", "Yes"]) == "wife"
expect after("son's mother", ["Someone else", "No"]) == "son’s mother"
expect after("half-sister", []) == "Which parent do you and your half-sister share?"
expect after("half-sister's father", ["Only your mother", "Yes"]) == "stepfather"
expect after("brother's mother", ["Both parents"]) == "mother"
expect after("aunt", ["Your father’s sibling’s wife", "Both parents"]) == "aunt by marriage"
expect after("mother's sister's son", ["Only your mother’s father"]) == "half-first cousin"

expect after("second cousin's son", ["I’m not sure", "Both parents"])
  == "second cousin once removed"

test "a half-brother's parent isn't taken to be the one that you share" {
  expect after("half-brother's parent", ["Only your mother"])
    == "Who is your half-brother’s parent?"
  expect after("half-brother's grandmother", ["Only your mother", "I’m not sure"])
    == "Who is your half-brother’s parent?"
  expect after("half-brother's parent", ["Only your mother", "Someone else", "Yes"]) == "stepparent"
}

test "a term that needs two marriages gets a question about each" {
  chain = "son's mother's sister's son's father"
  answers: List<Str> = ["Someone else", "Both parents", no]
  expect after(chain, answers) == "Did you and your son’s mother marry?"
  expect after(chain, answers + ["Yes", "Yes"]) == "brother-in-law"
  expect after(chain, answers + ["No"]) == "son’s first cousin’s father"
}

test "an implied father gives way to a second mother" {
  interview = told("brother's mother's wife", ["Both parents", "Yes, that’s your other parent"])
  expect outcome(interview) == "mother" and interview.family.everyone().size == 4
}

test "correcting an implied mother doesn't make two mothers" {
  var interview = told("brother", ["Both parents"])
  interview.set_details(interview.family.parents(you)[0], "Tom", :male)
  tell(edit interview, "mother", [])
  choice = (next(interview) else panic("she may be the implied father")).choices[0]
  expect choice.label == "The other parent" and choice.detail == ""
}

test "overruling an implied parent's sex speaks of two mothers or fathers just if there would be two" {
  var interview = told("brother", ["Both parents"])
  interview.set_details(interview.family.parents(you)[each(0, 1)], "", each(Sex.all))
  word = Word { kin: :parent, sex: each(Sex.all) }
  tell(edit interview, word.text(), [])
  choices = next(interview)?.choices else []
  choice = choices.first_where(choice => choice.label == "The other parent") else return
  interview.answer(choice.answer)
  are_alike = interview.family.parents(you).all(id => interview.family.people[id].sex == word.sex)
  expect (choice.detail == "There are two {word.text()}s.") == are_alike
}

test "a cousin on both sides is a double cousin" {
  var interview = told("mother's sister's son", ["Both parents"])
  tell(edit interview, "father's brother's son", [
    "Both parents",
    "Yes, that’s your mother’s sister’s son",
  ])
  expect outcome(interview) == "double first cousin"
}

test "a second brother is told from the first by a number" {
  var interview = told("brother", ["Both parents"])
  tell(edit interview, "brother", ["Someone else", "Both parents"])
  tell(edit interview, "brother", [])
  expect labels(interview) == ["Your brother", "Your brother (no. 2)", "Someone else"]
}

test "a merge that takes others with it says so" {
  var interview = told("mother's brother", ["Both parents"])
  tell(edit interview, "father's sister's husband's sister", ["Both parents", no, "Both parents"])
  yes = (next(interview) else panic("she may be your mother")).choices[0]
  expect yes.label == "Yes, that’s your mother" and yes.answer.merges().size == 3
  for parent in ["mother", "father"] {
    expect yes.detail.contains(
      "your mother’s {parent} and your father’s sister’s husband’s {parent} are one person too"
    )
  }
}

test "a merge doesn't decide which parent is which" {
  var interview = told("wife's brother", ["Both parents"])
  tell(edit interview, "stepbrother", ["Your mother’s spouse’s son"])
  prompt = next(interview) else panic("he may be your wife's brother")
  expect prompt.title == "Is your stepbrother the same person as your wife’s brother?"
  expect prompt.choices.map(choice => choice.detail) == [
    "Then your wife’s mother and your mother’s spouse are one person too.",
    "Then your wife’s father and your mother’s spouse are one person too.",
    "",
  ]
}

test "two people who each have a mother may be one person, with one mother" {
  var interview = told("wife's mother", [])
  tell(edit interview, "brother's wife's half-sister", [
    "Both parents",
    no,
    "Only your brother’s wife’s mother",
  ])
  expect outcome(interview) == "Is your brother’s wife’s half-sister the same person as your wife?"
  interview.answer((next(interview) else panic("it was just asked")).choices[0].answer)
  expect outcome(interview)
    == "Is your brother’s wife’s mother the same person as your wife’s mother?"
}

test "going on from an implied parent counts as mentioning her" {
  var interview = told("brother", ["Both parents"])
  interview.go_to(interview.family.parents(you)[0])
  interview.say([Word { kin: :parent, sex: :male }, Word { kin: :child, sex: :female }])
  expect outcome(interview) == "Who is your mother’s father’s daughter?"
  expect labels(interview) == ["Your mother", "Someone else"]
}

test "in any interview, a choice names everyone whose card it takes away" (seed: u64) {
  set_time_limit(120s)
  var rng = random.new(seed)
  var interview = Interview()
  for _ in 0..30 {
    act_at_random(edit interview, edit rng)
    prompt = next(interview) else continue
    for choice in prompt.choices {
      var answered = copy interview
      answered.answer(choice.answer)
      lost = interview.family.everyone().filter(id => not answered.family.has(id))
      expect lost.is_empty() == not choice.label.starts_with("Yes, that’s")
      for merge in answered.family.merges {
        if not lost.has(merge.gone) or prompt.about == [merge.gone] { continue }
        expect choice.detail.contains("{both(interview.family, merge.kept, merge.gone)} are one")
      }
    }
  }
}

test "a word's offer comes before its meaning, and then each link has one of its own" {
  var interview = told("mother's sister's son", ["Both parents"])
  tell(edit interview, "cousin", [])
  expect outcome(interview) == "Who is your cousin?"
  expect labels(interview) == ["Your mother’s sister’s son", "Someone else"]
  pick(edit interview, ["Someone else", "Your mother’s sibling’s child"])
  expect outcome(interview) == "Who is your mother’s sibling?"
  expect labels(interview) == ["Your mother’s sister", "Someone else"]

  // Nobody who was declined is asked about again.
  (answer, noes): (Str, List<(Id, Id)>) =
    each(("Your mother’s sister", [(5, 6)]), ("Someone else", [(4, 6), (5, 7)]))
  pick(edit interview, [answer, "Both parents"])
  expect outcome(interview) == "first cousin"
  expect denials.all(interview.family).map(fact => (fact.one, fact.other)) == noes
}

test "an aunt who was declined is still offered on the way to her wife" {
  var interview = told("mother's sister", ["Both parents"])
  tell(edit interview, "aunt", [
    "Someone else",
    "Your mother’s sibling’s wife",
    "Your mother’s sister",
  ])
  expect outcome(interview) == "aunt by marriage"
}

test "a grandmother who was declined isn't offered as a mother, until the next chain" {
  var interview = told("mother's brother's mother", ["Both parents"])
  before = copy interview.family
  tell(edit interview, "grandmother", ["Someone else", "Your mother’s mother"])
  expect labels(interview) == ["The other parent", "Neither parent"]
  pick(edit interview, ["Neither parent"])
  tell(edit interview, "grandmother", ["Your mother’s mother"])
  expect outcome(interview) == "grandmother" and interview.family == before
}
