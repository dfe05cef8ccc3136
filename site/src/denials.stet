// The answers "No, someone else", which are the only facts that can be taken back.
//
// An older save has these answers as `different_people`, so they're found as the facts that no link
// explains. A removal takes links away, after which that would find too many. So every removal
// begins with `mark_older_answers`, and a family that has had a removal has none left to find.
import ./ancestry { Id }
import ./family { Fact, Family, Merge }
import ./origins { Origin }

pub fn all(family: Family) -> List<Fact> {
  claim every fact in result {
    family.facts.has(fact) and fact.kind is :someone_else | :different_people
  }

  claim every fact in family.facts { fact.kind != :someone_else or result.has(fact) }

  family.facts.filter(fact => fact.kind == :someone_else or is_older_answer(family, fact))
}

// The answers about two people whom these merges would make one.
pub fn overruled_by(family: Family, merges: [Merge]) -> List<Fact> {
  all(family).filter(fact => merged_into(fact.one, merges) == merged_into(fact.other, merges))
}

pub fn mark_older_answers(edit family: Family) {
  family.mark_as_answers(family.facts.filter(fact => is_older_answer(family, fact)))
}

// A save has no field that says so, but the first removal has marked them all.
fn has_marked_older_answers(family: Family) -> Bool { not family.removed.is_empty() }

fn is_older_answer(family: Family, fact: Fact) -> Bool {
  fact.kind == :different_people
    and not has_marked_older_answers(family)
    and not family.pedigree.parents.any(both => both.has(fact.one) and both.has(fact.other))
    and not may_be_entered_as_sibling(family, fact.one, fact.other)
    and not may_be_entered_as_sibling(family, fact.other, fact.one)
}

// The cards that were merged into `person` count too, and they still have their origins.
fn may_be_entered_as_sibling(family: Family, person: Id, sibling: Id) -> Bool {
  if family.shared_parents(person, sibling).is_empty() { return false }
  for id, card in family.people {
    origin = card.origin else continue
    if merged_into(id, family.merges) == person and siblings_by(family, origin).has(sibling) {
      return true
    }
  }

  false
}

// Those whose sibling a word could have meant.
fn siblings_by(family: Family, origin: Origin) -> List<Id> {
  match origin.kin {
    :sibling | :half_sibling => [origin.of]
    :aunt => family.parents(origin.of)
    :great_aunt => family.parents(origin.of).flat_map(parent => family.parents(parent))
    :sibling_in_law => family.spouses(origin.of)
    else => []
  }
}

fn merged_into(id: Id, merges: [Merge]) -> Id {
  var kept = id
  for merge in merges { kept = merge.rename(kept) }
  kept
}
