// Adds the person at the end of a link. They always start as someone new.
import ./ancestry { Id }
import ./family { Family, Person, FactKind }
import ./origins { Origin }
import ./words { Sex, Step }

// `trail` has the people passed so far, and the step goes on from the last of them. A sibling gets
// just the parents in `shared`. `declined` has those who were offered in the newcomer's place.
pub fn add_relative(
  edit family: Family,
  trail: [Id],
  step: Step,
  take person: Person,
  shared: [Id],
  declined: [Id],
) -> Id {
  claim family.merges == old family.merges and family.people.size >= old family.people.size
  claim family.removed == old family.removed
  claim if succeeds { result == old family.people.size }
  claim family.keeps_mentions(old family)

  from = trail[trail.size - 1]
  added = family.add(person)
  match step {
    :parent => {
      // If only "Someone else" makes this a second parent, Edit has to be able to take that back.
      is_by_answer = family.parents(from).any(parent => declined.has(parent))
      apart: FactKind = if is_by_answer { :someone_else } else { :different_people }
      family.add_parent(from, added, apart)
    }
    :child | :other_child => family.add_parent(added, from)
    :spouse | :other_spouse => family.record(:married, from, added)
    :sibling | :half_sibling => make_siblings(edit family, from, added, shared)
  }

  if step == :other_spouse { family.record(:not_parent, added, trail[trail.size - 2]) }
  if step == :other_child { family.record(:not_parent, trail[trail.size - 2], added) }
  added
}

fn make_siblings(edit family: Family, person: Id, sibling: Id, shared: [Id]) {
  family.record(:different_people, person, sibling)
  for parent in copy family.pedigree.parents[person] {
    if shared.has(parent) {
      family.add_parent(sibling, parent)
    } else {
      family.record(:not_parent, parent, sibling)
    }
  }
}

// Adds a parent whom nobody has mentioned, so that siblings have someone to share.
pub fn imply_parent(edit family: Family, child: Id) -> Id {
  claim family.merges == old family.merges and family.people.size >= old family.people.size
  claim family.removed == old family.removed
  claim family.keeps_mentions(old family)

  sex: Sex = match family.parents(child).first().map(known => family.people[known].sex) {
    none | some(:male) => :female
    some(:female) => :male
    some(:unstated) => :unstated
  }

  parent = family.add(Person { sex, origin: Origin { of: child, kin: :parent }, is_implied: true })
  family.add_parent(child, parent)
  parent
}

// The parents who "mother", "father" or "parent" could mean.
pub fn fitting_parents(family: Family, child: Id, sex: Sex) -> List<Id> {
  family.parents(child).filter(parent => family.people[parent].sex.fits(sex))
}

// The implied parent whom a word is the first to mention. That needs no question, if there's no
// earlier mention to confuse them with, and no room for a parent who hasn't been drawn.
pub fn unmentioned_parent(family: Family, child: Id, sex: Sex) -> Id? {
  claim if result is some(id) { family.people[id].is_implied }

  if family.parents(child).size < 2 { return none }
  [only] = fitting_parents(family, child, sex) else return none
  if family.people[only].is_implied { only } else { none }
}
