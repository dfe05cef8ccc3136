import ./kin_builder { child_of, parent_of, spouse_of }

test "a father's son may be you, and if not, may be a half-brother" {
  var family = Family()
  father = parent_of(edit family, you, :male)
  expect first(family) is none
  son = child_of(edit family, [father], :male)
  expect first(family) == Doubt.same_person(son, [Match { other: you, merges: [Merge(you, son)] }])
  family.record(each(:different_people, :someone_else), you, son)
  expect first(family) == Doubt.half_or_full(you, son)
}

test "a father's wife may be your mother, until it's said that she isn't" {
  var family = Family()
  father = parent_of(edit family, you, :male)
  wife = spouse_of(edit family, father, :female)
  expect first(family) == Doubt.other_parent(you, [wife])
  family.record(:not_parent, wife, you)
  expect first(family) is none
}

test "nobody is asked whether their mother's brother is their father" {
  var family = Family()
  mother = parent_of(edit family, you, :female)
  _ = parent_of(edit family, you, :male)
  grandparents = [parent_of(edit family, mother, :female), parent_of(edit family, mother, :male)]
  _ = child_of(edit family, grandparents, :male)
  expect first(family) is none
}

test "a marriage is asked about once, and only if it would give someone a term" {
  var family = Family()
  son = child_of(edit family, [you], :male)
  his_mother = parent_of(edit family, son, :female)
  expect marriage(family, son) is none
  expect marriage(family, his_mother) == Doubt.married(you, his_mother)
  family.record(:never_married, you, his_mother)
  expect marriage(family, his_mother) is none
}

test "two named people may be the same person only if they have a name in common" {
  var family = Family()
  (one, other) = (child_of(edit family, [you], :male), child_of(edit family, [you], :male))
  (name, is_asked) = each(("Max", false), ("Tom Lee", false), ("TOM", true), ("", true))
  family.set_details(one, "Thomas / Tom", :male)
  family.set_details(other, name, :male)
  expect (first(family) is some(:same_person(_, _))) == is_asked
}

test "nobody is asked about a merge that would take two differently named parents with it" {
  var family = Family()
  (second, is_asked) = each(("Max", false), ("Tom", true))
  var grandsons = List<Id>()
  for name in ["Tom", second] {
    son = child_of(edit family, [you], :male)
    family.set_details(son, name, :male)
    grandsons.push(child_of(edit family, [son, spouse_of(edit family, son, :female)], :male))
  }

  expect likely_matches(family, grandsons[1], grandsons[0]).is_empty() != is_asked
}
