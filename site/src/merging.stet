// What follows from two people being one. Nobody has three parents, so some of their parents may
// have to be one person too.
import ./ancestry { Id }
import ./denials
import ./family { Fact, Family, Merge }
import ./pedigree { Impossible }

// The merges in the order to make them, which ends with the two people themselves.
pub data Plan { merges: List<Merge>, outcome: Family }

// A plan for each way in which their parents could pair up, since only the user knows which is
// right. Fails if they can't be the same person. The family itself isn't changed.
pub fn plans(family: Family, one: Id, other: Id) -> List<Plan> fails Impossible {
  claim if succeeds {
    every plan in result { ends_by_joining(plan.merges, one, other) }
  }

  if family.pedigree.descends_from(one, other) or family.pedigree.descends_from(other, one) {
    fail Impossible.own_ancestor
  }

  if family.are_known_apart(one, other) { fail Impossible.contradiction }
  (parent, rivals) = surplus_parent(family, one, other) else {
    var outcome = copy family

    // allow(slow-guard): the merge itself takes longer.
    outcome.merge(Merge(one, other))
    return [Plan { merges: [Merge(one, other)], outcome }]
  }

  // An implied parent's sex is a guess, which gives way only if nothing else will do.
  for is_fitting in [true, false] {
    var found = List<Plan>()
    for rival in rivals {
      if family.people[parent].sex.fits(family.people[rival].sex) != is_fitting { continue }
      for first in possible_plans(family, parent, rival) {
        for rest in possible_plans(first.outcome, one, other) {
          found.push(Plan { merges: first.merges + rest.merges, outcome: rest.outcome })
        }
      }
    }

    if not found.is_empty() { return found }
  }

  fail Impossible.contradiction
}

// The same plans, with none in place of a failure.
pub fn possible_plans(family: Family, one: Id, other: Id) -> List<Plan> {
  claim every plan in result { ends_by_joining(plan.merges, one, other) }

  plans(family, one, other) catch _ { [] }
}

// The merges of a plan, and the answers that have to be withdrawn first.
pub data Proposal { merges: List<Merge> = [], withdrawn: List<Fact> = [] }

// The plans that are possible, and then those that only "No, someone else" stands in the way of.
pub fn by_hand(family: Family, one: Id, other: Id) -> List<Proposal> fails Impossible {
  claim if succeeds {
    every proposal in result {
      ends_by_joining(proposal.merges, one, other)
        and every fact in proposal.withdrawn { fact.kind is :someone_else | :different_people }
    }
  }

  var unanswered = copy family
  unanswered.withdraw(denials.all(family))
  overruling = plans(unanswered, one, other)
    .map(plan => Proposal {
      merges: plan.merges,
      withdrawn: denials.overruled_by(family, plan.merges),
    })
    .filter(proposal => not proposal.withdrawn.is_empty())
  possible_plans(family, one, other).map(plan => Proposal { merges: plan.merges }) + overruling
}

pub spec fn ends_by_joining(merges: [Merge], one: Id, other: Id) -> Bool {
  merges.last() is some(last) and last.kept == min(one, other) and last.gone == max(one, other)
}

// If the two have more than two parents between them, a parent who must be drawn twice, and those
// who could be the second card.
fn surplus_parent(family: Family, one: Id, other: Id) -> (Id, List<Id>)? {
  shared = family.shared_parents(one, other)
  mine = family.parents(one).filter(parent => not shared.has(parent))
  theirs = family.parents(other).filter(parent => not shared.has(parent))
  if shared.size + mine.size + theirs.size <= 2 { return none }
  if mine.size <= theirs.size { (mine[0], theirs) } else { (theirs[0], mine) }
}
