import random
import ./interviewee { finished }

test "whatever their names, no two people are described alike" (seed: u64) {
  set_time_limit(120s)
  var rng = random.new(seed)
  var family = finished(seed, 15).family
  for id in family.everyone() {
    family.set_details(id, ["", "", "John", "john", "Ann"][rng.below(5)], family.people[id].sex)
  }

  descriptions = family.everyone().map(id => capitalized(describe(family, id)))
  expect Set.of(descriptions).size == descriptions.size
}
