import random
import ./family { Person, you }
import ./interviewee { finished }
import ./kin_builder { child_of, parent_of }
import ./tangled { tangled_family }

test "when both people have two parents, mother is paired with mother" {
  var family = Family()
  mother = parent_of(edit family, you, :female)
  father = parent_of(edit family, you, :male)
  double = family.add(Person {})
  other_father = parent_of(edit family, double, :male)
  other_mother = parent_of(edit family, double, :female)

  [only] = plans(family, double, you) else panic("they pair up in one way")
  merges = only.merges
  expect merges.size == 3 and merges.last() == Merge(you, double)
  expect merges.has(Merge(mother, other_mother)) and merges.has(Merge(father, other_father))

  family.record(:different_people, mother, other_mother)
  expect plans(family, double, you) fails Impossible.contradiction
}

test "parents who can both stay are left apart" {
  var family = Family()
  _ = parent_of(edit family, you, :female)
  double = family.add(Person {})
  _ = parent_of(edit family, double, :female)
  expect plans(family, you, double).map(plan => plan.merges) == [[Merge(you, double)]]
}

// Gives someone a second card, which may leave out their sex. Each of their parents is left out, is
// shared with the first card, or gets a second card too. `who` has the person that each card is.
fn draw_again(edit family: Family, edit who: List<Id>, person: Id, edit rng: random.Rng) -> Id
    fails Impossible {
  card = family.add(Person { sex: [family.people[person].sex, :unstated][rng.below(2)] })
  who.push(person)
  for parent in copy family.pedigree.parents[person] {
    match rng.below(4) {
      0 => continue
      1 => family.add_parent(card, parent)
      else => {
        double = draw_again(edit family, edit who, parent, edit rng)
        family.add_parent(card, double)
      }
    }
  }

  card
}

test "anyone who's drawn twice can be merged without joining two different people" (seed: u64) {
  set_time_limit(120s)
  var rng = random.new(seed)
  var family = tangled_family(seed)
  var who = family.everyone()
  person = who[rng.below(who.size)]
  double = draw_again(edit family, edit who, person, edit rng)
  expect plans(family, person, double)
    .any(plan => plan.merges.all(merge => who[merge.kept] == who[merge.gone]))
}

test "a No about parents is overruled too, and a pairing that needs none stays on offer" {
  var family = Family()
  double = family.add(Person {})
  mine = parent_of(edit family, you, :unstated)
  (mother, father) =
    (parent_of(edit family, double, :female), parent_of(edit family, double, :male))
  family.record(:someone_else, mine, mother)
  expect by_hand(family, you, double) == [
    Proposal { merges: [Merge(mine, father), Merge(you, double)] },
    Proposal {
      merges: [Merge(mine, mother), Merge(you, double)],
      withdrawn: [Fact(:someone_else, mine, mother)],
    },
  ]
}

type Obstacle = ancestor | sex | shared_child | marriage | other_parent

test "a No isn't overruled if anything else stands in the way" {
  var family = Family()
  (one, other) = (family.add(Person { sex: :female }), family.add(Person {}))
  family.record(:someone_else, one, other)
  expect by_hand(family, one, other).size == 1
  obstacle = each(Obstacle.all)
  match obstacle {
    :ancestor => family.add_parent(one, other)
    :sex => family.set_details(other, "", :male)
    :shared_child => _ = child_of(edit family, [one, other], :male)
    :marriage => family.record(:married, one, other)
    :other_parent => {
      family.add_parent(one, you)
      family.record(:not_parent, you, other)
    }
  }

  if obstacle == :ancestor {
    expect by_hand(family, one, other) fails Impossible.own_ancestor
  } else {
    expect by_hand(family, one, other) fails Impossible.contradiction
  }
}

test "in any interview, a merge by hand withdraws just the Noes that it has to" (seed: u64) {
  set_time_limit(120s)
  interview = finished(seed, 25)
  family = interview.family
  for no in family.facts.filter(fact => fact.kind == :someone_else) {
    for proposal in by_hand(family, no.one, no.other) catch _ { [] } {
      expect proposal.withdrawn.has(no)
      var merged = copy interview
      merged.answer(:merge_by_hand(proposal))
      for fact in family.facts {
        var now = fact
        for merge in proposal.merges {
          now = Fact(now.kind, merge.rename(now.one), merge.rename(now.other))
        }

        expect proposal.withdrawn.has(fact) == (fact.kind == :someone_else and now.one == now.other)
        expect proposal.withdrawn.has(fact) != merged.family.facts.has(now)
      }
    }
  }
}
