import ./interview { Interview }
import ./interviewee { told }

fn terms_where(interview: Interview, is_wanted: fn(Card) -> Bool) -> List<Text> {
  of(interview, you).cards.filter(is_wanted).map(card => card.name + card.term)
}

test "a half-cousin's route passes through one grandparent" {
  interview = told("mother's sister's son", ["Only your mother’s father"])
  expect terms_where(interview, card => card.is_shared_ancestor) == ["grandfather"]
  expect terms_where(interview, card => not card.is_on_route) == ["grandmother"]
  expect terms_where(interview, card => card.is_end) == ["You", "half-first cousin"]
}

test "a mother-in-law is nobody's shared ancestor" {
  interview = told("wife's mother", [])
  expect terms_where(interview, card => card.is_shared_ancestor).is_empty()
  expect terms_where(interview, card => card.is_on_route) == ["You", "wife", "mother-in-law"]
}
