import ./phrase
import ./route

fn started(text: Str) -> Interview {
  var interview = Interview()
  interview.say(phrase.read(text))
  interview
}

fn term(interview: Interview) -> Text {
  route.text(interview.family, route.between(interview.family, you, interview.current()))
}

test "a chain with nothing in doubt runs to its end" {
  interview = started("wife's mother's father")
  expect interview.question() is none and term(interview) == "grandfather-in-law"
}

test "a chain waits at a sibling, and goes on once the parents are settled" {
  var interview = started("brother's daughter")
  expect interview.question() is some(:shared_parents(_)) and interview.current() == you
  interview.answer(:shared_parents([interview.family.parents(you)[0]]))
  expect interview.question() is none and term(interview) == "half-niece"
}

test "a second mention of a mother waits for the user" {
  var interview = started("mother")
  interview.go_to(you)
  interview.say(phrase.read("mother's father"))
  expect interview.question() is some(:which_parent(_)) and interview.current() == you
  interview.answer(:stop)
  expect interview.question() is none and interview.family.everyone().size == 2
}

test "after a merge, the chain goes on from the person who's kept" {
  var interview = started("father's son's wife")
  some(:doubt(:same_person(_, matches))) = interview.question() else panic("the son may be you")
  expect interview.family.everyone().size == 3
  interview.answer(:same_person(matches[0].merges))
  expect term(interview) == "wife"
  expect interview.chain.map(mention => mention.person) == [1, you, 3]
}
