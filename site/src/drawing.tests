import ./blood_model { expected_tie }
import ./interview { Interview }
import ./interviewee { told }
import ./tangled { ending_at, tangled_family }

fn terms_where(interview: Interview, is_wanted: fn(Card) -> Bool) -> List<Text> {
  of(interview, you).cards.filter(is_wanted).map(card => card.name + card.term)
}

test "a half-cousin's route passes through one grandparent" {
  interview = told("mother's sister's son", ["Only your mother’s father"])
  expect terms_where(interview, card => card.is_shared_ancestor) == ["grandfather"]
  expect terms_where(interview, card => not card.is_on_route) == ["grandmother"]
  expect terms_where(interview, card => card.is_end) == ["You", "half-first cousin"]
}

test "a mother-in-law is nobody's shared ancestor" {
  interview = told("wife's mother", [])
  expect terms_where(interview, card => card.is_shared_ancestor).is_empty()
  expect terms_where(interview, card => card.is_on_route) == ["You", "wife", "mother-in-law"]
}

test "in any family, the gold cards and the terms by blood match the model" (seed: u64) {
  set_time_limit(120s)
  family = tangled_family(seed)
  for (viewer, target) in [(you, 1), (1, you), (2, 3), (4, 5)] {
    picture = of(ending_at(family, target), viewer)
    tie = expected_tie(family, viewer, target)
    expect picture.is_by_blood == (tie is not none)
    gold = picture.cards.filter(card => card.is_shared_ancestor).map(card => card.id)
    expect gold == (tie?.ancestors else linking_ancestors(family, viewer, target))

    for card in picture.cards {
      // The target's card has no term while a question is open, as one often is in these families.
      if card.is_end or family.knows(:married, viewer, card.id) { continue }
      if expected_tie(family, viewer, card.id) is some(expected) {
        expect card.term == expected.term(family.people[card.id].sex)
      }
    }
  }
}

// This takes the page's own route, and asks the model where each stretch of it turns downward.
fn linking_ancestors(family: Family, viewer: Id, target: Id) -> List<Id> {
  found = route.between(family, viewer, target)
    .flat_map(leg => leg.kinship.stretches)
    .filter_map(stretch => expected_tie(family, stretch.from, stretch.to))
    .flat_map(tie => tie.ancestors)
  family.everyone().filter(id => found.has(id))
}
