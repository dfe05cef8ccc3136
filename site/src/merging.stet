// What follows from two people being one. Nobody has three parents, so some of their parents may
// have to be one person too.
import ./ancestry { Id }
import ./family { Family, Merge }
import ./pedigree { Impossible }

// The merges in the order to make them, which ends with the two people themselves.
pub data Plan { merges: List<Merge>, outcome: Family }

// Fails if they can't be the same person. The family itself isn't changed.
pub fn plan(family: Family, one: Id, other: Id) -> Plan {
  claim if succeeds { ends_by_joining(result.merges, one, other) }

  var outcome = copy family
  merge_with_parents(edit outcome, one, other)
  Plan { merges: outcome.merges[family.merges.size..], outcome }
}

pub spec fn ends_by_joining(merges: [Merge], one: Id, other: Id) -> Bool {
  merges.last() is some(last) and last.kept == min(one, other) and last.gone == max(one, other)
}

fn merge_with_parents(edit family: Family, one: Id, other: Id) fails Impossible {
  claim if succeeds {
    family.merges.size > old family.merges.size and ends_by_joining(family.merges, one, other)
  }

  if family.pedigree.descends_from(one, other) or family.pedigree.descends_from(other, one) {
    fail Impossible.own_ancestor
  }

  while surplus_parents(family, one, other) is some((mine, theirs)) {
    merge_with_parents(edit family, mine, theirs)
  }

  family.merge(Merge(one, other))
}

// If the two have more than two parents between them, the pair that's most alike.
fn surplus_parents(family: Family, one: Id, other: Id) -> (Id, Id)? {
  shared = family.shared_parents(one, other)
  mine = family.parents(one).filter(parent => not shared.has(parent))
  theirs = family.parents(other).filter(parent => not shared.has(parent))
  if shared.size + mine.size + theirs.size <= 2 { return none }

  pairs = mine.flat_map(first => theirs.map(second => (first, second)))
  pairs.max_by(((first, second)) => likeness(family, first, second))
}

fn likeness(family: Family, one: Id, other: Id) -> Int {
  (first, second) = (family.people[one].sex, family.people[other].sex)
  if family.knows(:different_people, one, other) or not first.fits(second) { return 0 }
  if first == second and first != :unstated { 2 } else { 1 }
}
