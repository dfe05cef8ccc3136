// What a family leaves open that could change someone's term, and so has to be asked.
import ./ancestry { Id }
import ./cousins { nearest_ancestor }
import ./family { Fact, Family, Merge, you }
import ./generations
import ./kinship
import ./merging { ends_by_joining }
import ./names

// Someone that a person might be, and every merge that saying so would make. They have more than
// one match if their parents could pair up in more than one way.
pub data Match { other: Id, merges: List<Merge> }

pub type Doubt =
  | same_person(person: Id, matches: List<Match>)
  // The child's one known parent has partners, any of whom may be the other parent.
  | other_parent(child: Id, partners: List<Id>)
  // The two have one parent in common, and no other parent is known for either.
  | half_or_full(one: Id, other: Id)
  | married(one: Id, other: Id)

// Who is who comes first, since the other doubts take it that two cards are two people.
pub fn first(family: Family) -> Doubt? {
  if same_person(family) is some(doubt) { return doubt }
  if other_parent(family) is some(doubt) { return doubt }
  half_or_full(family)
}

fn same_person(family: Family) -> Doubt? {
  claim if result is some(:same_person(person, matches)) {
    every found in matches {
      ends_by_joining(found.merges, person, found.other)
        and not joins_different_names(family, found.merges)
    }
  }

  rows = generations.rows(family)
  partners = List.filled_by(family.people.size, id => family.partners(id))
  everyone = family.everyone()
  for at, person in reverse everyone {
    matches = everyone[..at]
      .filter(other => {
        shares_partner = partners[person].any(partner => partners[other].has(partner))
        (shares_partner or rows[person] == rows[other])
          and are_alike(family, person, other, shares_partner)
      })
      .flat_map(other => likely_matches(family, person, other))
    if not matches.is_empty() { return :same_person(person, matches) }
  }

  none
}

// Nothing has been said about an implied parent, so only their partner can suggest who they are, or
// a child whom a merge has left with both cards.
fn are_alike(family: Family, one: Id, other: Id, shares_partner: Bool) -> Bool {
  (earlier, later) = (family.people[other], family.people[one])
  fits = earlier.sex.fits(later.sex)
  if not (earlier.is_implied or later.is_implied) { return fits }
  shares_partner
    or (fits and family.pedigree.parents.any(both => both.has(one) and both.has(other)))
}

// Almost any two people could be one in some family. To keep the interview short, it doesn't
// suggest a merge that would join two different names, make a couple of blood relatives, or give
// someone a second mother or father. The user can still make such a merge by hand.
fn likely_matches(family: Family, person: Id, other: Id) -> List<Match> {
  claim every found in result { ends_by_joining(found.merges, person, found.other) }
  claim every found in result { not joins_different_names(family, found.merges) }

  // Most pairs in a named family end here, which saves planning their merge at every step.
  if joins_different_names(family, [Merge(person, other)]) { return [] }
  merging.possible_plans(family, person, other)
    .filter(plan => not joins_different_names(family, plan.merges))
    .filter(
      plan => not has_parents_alike(plan.outcome, min(person, other))
        or has_parents_alike(family, person)
        or has_parents_alike(family, other)
    )
    .filter(plan => related_couples(plan.outcome) <= related_couples(family))
    .map(plan => Match { other, merges: plan.merges })
}

fn joins_different_names(family: Family, merges: [Merge]) -> Bool {
  merges.any(merge => names.differ(family.people[merge.kept].name, family.people[merge.gone].name))
}

// Whether someone has two mothers or two fathers who haven't been said to be married, and who
// aren't likely to turn out to be one person.
fn has_parents_alike(family: Family, child: Id) -> Bool {
  [one, other] = family.parents(child) else return false
  sex = family.people[one].sex
  sex != :unstated
    and sex == family.people[other].sex
    and not family.knows(:married, one, other)
    and likely_matches(family, one, other).is_empty()
}

fn related_couples(family: Family) -> Int {
  family.couples()
    .count(((one, other)) => nearest_ancestor(family.pedigree.parents, one, other) is not none)
}

fn other_parent(family: Family) -> Doubt? {
  for child in family.everyone().reversed() {
    [parent] = family.parents(child) else continue
    partners = family.partners(parent).filter(partner => could_be_parent(family, partner, child))
    if not partners.is_empty() { return :other_parent(child, partners) }
  }

  none
}

fn could_be_parent(family: Family, parent: Id, child: Id) -> Bool {
  not family.knows(:not_parent, parent, child) and not family.pedigree.descends_from(parent, child)
}

fn half_or_full(family: Family) -> Doubt? {
  for parent in family.everyone() {
    children = family.children(parent).filter(child => family.parents(child).size == 1)
    if children is [one, other, ..] { return :half_or_full(one, other) }
  }

  none
}

// Two parents aren't taken to be married. That's asked only if it would give `person` a term.
pub fn marriage(family: Family, person: Id) -> Doubt? {
  couple = try missing_marriages(family, you, person).first()
  :married(couple.one, couple.other)
}

// If two people have no term, the marriages that would give them one and haven't been asked about.
pub fn missing_marriages(family: Family, from: Id, to: Id) -> List<Fact> {
  if not kinship.between(family, from, to).is_empty() { return [] }
  var supposed = copy family
  for (one, other) in family.couples() {
    if not family.knows(:never_married, one, other) { supposed.record(:married, one, other) }
  }

  kinship.between(supposed, from, to)
    .flat_map(found => found.marriages)
    .filter(fact => not family.facts.has(fact))
}
