// Short ways for tests to build a family. Each returns the person that it adds.
import ./ancestry { Id }
import ./family { Family, Person }
import ./words { Sex }

pub fn parent_of(edit family: Family, child: Id, sex: Sex) -> Id {
  parent = family.add(Person { sex })
  family.add_parent(child, parent)
  parent
}

pub fn child_of(edit family: Family, parents: [Id], sex: Sex) -> Id {
  child = family.add(Person { sex })
  for parent in parents { family.add_parent(child, parent) }
  child
}

pub fn spouse_of(edit family: Family, id: Id, sex: Sex) -> Id {
  spouse = family.add(Person { sex })
  family.record(:married, id, spouse)
  spouse
}

// Gives two people a new shared ancestor, who is that many generations above each.
pub fn ancestor_of(edit family: Family, one: Id, up: Int, other: Id, down: Int) -> Id {
  var mine = one, theirs = other
  for _ in 0..up { mine = parent_of(edit family, mine, :unstated) }
  for _ in 1..down { theirs = parent_of(edit family, theirs, :unstated) }
  family.add_parent(theirs, mine)
  mine
}
