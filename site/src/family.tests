import json
import ./kin_builder { child_of, parent_of, spouse_of }

test "a merge hands over the parents, children, spouse, name and sex" {
  var family = Family()
  father = parent_of(edit family, you, :male)
  son = child_of(edit family, [father], :male)
  mother = parent_of(edit family, son, :female)
  wife = spouse_of(edit family, son, :female)
  baby = child_of(edit family, [son, wife], :female)
  family.set_details(son, "Sam", :male)

  family.merge(Merge(son, you))
  expect family.everyone() == [you, father, mother, wife, baby]
  expect family.parents(you) == [father, mother] and family.children(you) == [baby]
  expect family.spouses(you) == [wife] and family.children(father) == [you]
  expect family.people[you] == Person { name: "Sam", sex: :male }
}

test "nobody can be merged with their own grandparent" {
  var family = Family()
  father = parent_of(edit family, you, :male)
  grandfather = parent_of(edit family, father, :male)
  expect family.merge(Merge(you, grandfather)) fails Impossible.own_ancestor
}

test "a merge can't go against what's been said" {
  var family = Family()
  spouse = spouse_of(edit family, you, :unstated)
  daughter = child_of(edit family, [you, spouse], :female)
  twin = child_of(edit family, [you, spouse], :female)
  son = child_of(edit family, [you, spouse], :male)
  stepson = child_of(edit family, [spouse], :male)
  family.record(:different_people, twin, daughter)
  family.record(:not_parent, you, stepson)

  for (one, other) in [(you, spouse), (daughter, twin), (daughter, son), (son, stepson)] {
    expect family.merge(Merge(one, other)) fails Impossible.contradiction
  }
}

test "a merge doesn't repeat a name that both cards have" {
  var family = Family()
  one = family.add(Person { name: "Margaret / Peggy" })
  other = family.add(Person { name: "PEGGY" })
  family.merge(Merge(one, other))
  expect family.people[one].name == "Margaret / Peggy"
}

test "a removal takes one person's parent links and facts, and leaves the others'" {
  var family = Family()
  mother = parent_of(edit family, you, :female)
  wife = spouse_of(edit family, you, :female)
  sister = child_of(edit family, [mother], :female)
  husband = spouse_of(edit family, sister, :male)
  nephew = child_of(edit family, [sister, husband], :male)

  family.remove(sister)
  expect family.everyone() == [you, mother, wife, husband, nephew]
  expect family.children(mother) == [you] and family.parents(nephew) == [husband]
  expect family.facts == [Fact(:married, you, wife)]
  expect family.add(Person {}) == nephew + 1
}

test "a removal leaves none of the person's names, even on a card that was merged into theirs" {
  var family = Family()
  (one, other) = (family.add(Person { name: "Margaret" }), family.add(Person { name: "Peggy" }))
  family.merge(Merge(one, other))
  family.remove(one)
  text = json.encode(family)
  expect not text.contains("Margaret") and not text.contains("Peggy")
  expect json.decode<Family>(text) == family and family.everyone() == [you]
}
