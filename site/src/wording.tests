import random
import ./interviewee { finished, told }

test "whatever their names, no two people are described alike" (seed: u64) {
  set_time_limit(120s)
  var rng = random.new(seed)
  var family = finished(seed, 15).family
  for id in family.everyone() {
    family.set_details(id, ["", "", "John", "john", "Ann"][rng.below(5)], family.people[id].sex)
  }

  descriptions = family.everyone().map(id => capitalized(describe(family, id)))
  expect Set.of(descriptions).size == descriptions.size
}

test "two cards whose names match are told apart" {
  (one, other) = each(("Wm.", "Wm"), ("Wm. / Bill", "WM / Bill."), ("O'Neil", "O’Neil"))
  var family = told("my wife's son", []).family
  for (id, name) in [(1, one), (2, other)] { family.set_details(id, name, family.people[id].sex) }
  expect describe(family, 1) == "{one} (your wife)"
}
