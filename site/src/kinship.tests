import random
import ./family { Person, you }
import ./kin_builder { ancestor_of, child_of, parent_of, spouse_of }
import ./tangled { tangled_family }

fn said(family: Family, from: Id, to: Id) -> Text {
  between(family, from, to).map(kinship => kinship.term.text(family.people[to].sex)).join(" and ")
}

fn both_ways(family: Family, from: Id, to: Id) -> Text {
  "{said(family, from, to)} / {said(family, to, from)}"
}

test "a father's second marriage" {
  var family = Family()
  mother = parent_of(edit family, you, :female)
  father = parent_of(edit family, you, :male)
  family.record(:married, mother, father)
  wife = spouse_of(edit family, father, :female)
  their_son = child_of(edit family, [father, wife], :male)
  her_son = child_of(edit family, [wife], :male)
  her_granddaughter = child_of(edit family, [her_son], :female)
  her_father = parent_of(edit family, wife, :male)

  expect both_ways(family, you, mother) == "mother / child"
  expect both_ways(family, you, wife) == "stepmother / stepchild"
  expect both_ways(family, you, their_son) == "half-brother / half-sibling"
  expect both_ways(family, you, her_son) == "stepbrother / stepsibling"
  expect both_ways(family, you, her_granddaughter) == "step-niece / step-aunt or uncle"
  expect both_ways(family, you, her_father) == "step-grandfather / step-grandchild"
  expect both_ways(family, mother, wife) == " / "
}

test "a wife's family" {
  var family = Family()
  father = parent_of(edit family, you, :male)
  wife = spouse_of(edit family, you, :female)
  her_mother = parent_of(edit family, wife, :female)
  her_father = parent_of(edit family, wife, :male)
  her_sister = child_of(edit family, [her_mother, her_father], :female)
  sisters_husband = spouse_of(edit family, her_sister, :male)
  her_nephew = child_of(edit family, [her_sister, sisters_husband], :male)

  expect both_ways(family, you, wife) == "wife / spouse"
  expect both_ways(family, you, her_mother) == "mother-in-law / child-in-law"
  expect both_ways(family, you, her_sister) == "sister-in-law / sibling-in-law"
  expect both_ways(family, you, sisters_husband) == "brother-in-law / sibling-in-law"
  expect both_ways(family, you, her_nephew) == "nephew by marriage / aunt or uncle by marriage"
  expect both_ways(family, father, her_mother) == "co-mother-in-law / co-father-in-law"
  expect both_ways(family, father, her_sister) == " / "
}

test "cousins who marry are related twice" {
  var family = Family()
  mother = parent_of(edit family, you, :female)
  grandparents = [parent_of(edit family, mother, :female), parent_of(edit family, mother, :male)]
  uncle = child_of(edit family, grandparents, :male)
  cousin = child_of(edit family, [uncle], :female)
  family.record(:married, you, cousin)
  expect said(family, you, cousin) == "wife and first cousin"
  expect said(family, you, uncle) == "uncle and father-in-law"
}

test "a marriage isn't left out because the couple are in a direct line" {
  var family = Family()
  jocasta = parent_of(edit family, you, :female)
  family.record(:married, you, jocasta)
  expect both_ways(family, you, jocasta) == "wife and mother / spouse and child"
}

test "a wife's sister's husband is a brother-in-law, even if he's her cousin too" {
  var family = Family()
  wife = spouse_of(edit family, you, :female)
  her_parents = [parent_of(edit family, wife, :female), parent_of(edit family, wife, :male)]
  her_sister = child_of(edit family, her_parents, :female)
  her_grandmother = parent_of(edit family, her_parents[0], :female)
  her_uncle = child_of(edit family, [her_grandmother], :male)
  her_cousin = child_of(edit family, [her_uncle], :male)
  family.record(:married, her_sister, her_cousin)
  expect both_ways(family, you, her_cousin) == "brother-in-law / sibling-in-law"
}

test "across two marriages, 2 and 4 generations beat 3 and 3 in either order" {
  var family = Family()
  relative = family.add(Person {})
  for up in each([2, 3], [3, 2]) {
    wife = spouse_of(edit family, you, :female)
    _ = ancestor_of(edit family, wife, up, relative, 6 - up)
  }

  expect both_ways(family, you, relative)
    == "half-first cousin-in-law twice removed / half-first cousin-in-law twice removed"
}

test "a step term's generations are counted from you, and not from the stepparent" {
  var family = Family()
  relative = family.add(Person {})
  father = parent_of(edit family, you, :male)
  grandfather = parent_of(edit family, father, :male)
  his_wife = spouse_of(edit family, grandfather, :female)

  // Her 1 and 3 are your 3 and 3, and her 2 and 2 are your 4 and 2.
  for up in each([1, 2], [2, 1]) { _ = ancestor_of(edit family, his_wife, up, relative, 4 - up) }
  expect both_ways(family, you, relative)
    == "step-first cousin twice removed / step-first cousin twice removed"
}

// The person who shares an ancestor with a relative, and how many generations above you they are.
table Side         | height: Size {
  first_wife       | 0
  second_wife      | 0
  stepmother       | 1
  step_grandmother | 2
}

// The terms for a relative who has those ties, whose ancestors come up in that order.
fn terms_with(ties: [(Side, Span)]) -> List<Term> {
  var family = Family()
  relative = family.add(Person {})
  father = parent_of(edit family, you, :male)
  husbands = [you, you, father, parent_of(edit family, father, :male)]
  var sides = List<Id>()
  for husband in husbands { sides.push(spouse_of(edit family, husband, :female)) }
  for (side, span) in ties {
    _ = ancestor_of(edit family, sides[Int(side)], span.up, relative, span.down)
  }

  found = between(family, you, relative).map(tie => tie.term)
  expect found == between(family, relative, you).map(tie => tie.term.reversed())
  found
}

test "of any two ties by marriage, the nearer counts, or else the ancestor who came up first" {
  (one, other) = (each(Side.all), each(Side.all))
  spans = List.filled_by(16, at => Span { up: 1 + at / 4, down: 1 + at % 4 })
  for first in spans {
    for second in spans {
      if (one, first) == (other, second) { continue }  // That's one tie, through two ancestors.
      (up, rival_up) = (one.height + first.up, other.height + second.up)
      lead = (rival_up + second.down) - (up + first.down)
      is_first = lead > 0 or (lead == 0 and min(up, first.down) <= min(rival_up, second.down))
      expect terms_with([(one, first), (other, second)])
        == terms_with([if is_first { (one, first) } else { (other, second) }])
    }
  }
}

// The generations that the term by marriage speaks of, on both sides together.
fn distance_by_marriage(family: Family, from: Id, to: Id) -> Int? {
  match (try between(family, from, to).first_where(tie => tie.term is not :blood(_, _))).term {
    :spouse => 0
    :co_parent_in_law => 2
    :blood(span, _) | :step(span) | :in_law(span, _) => span.up + span.down
  }
}

test "one more marriage never makes a term by marriage more distant" (seed: u64) {
  set_time_limit(120s)
  var rng = random.new(seed)
  var family = tangled_family(seed)
  everyone = family.everyone()
  for _ in 0..4 {
    (one, other) = (everyone[rng.below(everyone.size)], everyone[rng.below(everyone.size)])
    if one == other { continue }
    earlier = copy family
    family.record(:married, one, other)
    from = family.marriages()[0].one
    for to in everyone {
      was = distance_by_marriage(earlier, from, to) else continue
      expect distance_by_marriage(family, from, to) is some(now) and now <= was
    }
  }
}

test "in any family, both people settle on the same ties" (seed: u64) {
  set_time_limit(120s)
  var family = tangled_family(seed)
  for (one, other) in family.couples() { family.record(:married, one, other) }
  viewer = family.marriages()[0].one
  for other in family.everyone() {
    expect between(family, viewer, other).map(tie => tie.term)
      == between(family, other, viewer).map(tie => tie.term.reversed())
  }
}
