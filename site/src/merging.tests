import ./family { Person, you }
import ./kin_builder { parent_of }

test "when both people have two parents, mother is paired with mother" {
  var family = Family()
  mother = parent_of(edit family, you, :female)
  father = parent_of(edit family, you, :male)
  double = family.add(Person {})
  other_father = parent_of(edit family, double, :male)
  other_mother = parent_of(edit family, double, :female)

  merges = plan(family, double, you).merges
  expect merges.size == 3 and merges.last() == Merge(you, double)
  expect merges.has(Merge(mother, other_mother)) and merges.has(Merge(father, other_father))

  family.record(:different_people, mother, other_mother)
  expect plan(family, double, you) fails Impossible.contradiction
}

test "parents who can both stay are left apart" {
  var family = Family()
  _ = parent_of(edit family, you, :female)
  double = family.add(Person {})
  _ = parent_of(edit family, double, :female)
  expect plan(family, you, double).merges == [Merge(you, double)]
}
