import random
import ./drawing
import ./interviewee { finished }

test "in any interview, the rows are the mentioned cards from the top down" (seed: u64) {
  set_time_limit(120s)
  var rng = random.new(seed)
  interview = finished(seed, 20)
  family = interview.family
  viewer = family.everyone()[rng.below(family.everyone().size)]
  cards = drawing.of(interview, viewer).cards
    .filter(card => card.id != viewer and not family.people[card.id].is_implied)
    .sorted_by(card => (card.center.y, card.id))
  rows = of(family, viewer)
  expect rows.map(row => (row.person, row.term)) == cards.map(card => (card.id, card.term))
  expect Set.of(rows.map(row => row.name)).size == rows.size

  last = rows.last() else return
  theirs = drawing.of(interview, last.person).cards
  expect theirs.first_where(card => card.id == viewer)?.term == last.in_return
}
