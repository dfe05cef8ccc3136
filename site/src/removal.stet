// Takes a person out of a family, and leaves it whole for the others.
import ./ancestry { Id }
import ./denials
import ./family { Family, Origin, are_in_order, you }
import ./fitting
import ./generations
import ./words { Kin }

pub data OnlyLink {}

// Those whose only link to you is through `person`.
pub fn cut_off_by(family: Family, person: Id) -> List<Id> {
  offsets = generations.offsets(family, avoiding: person)
  family.everyone().filter(id => id != person and offsets[id] is none)
}

// Everyone has to be linked to you, and nobody else may be removed, so it refuses to cut anyone
// off.
pub fn remove(edit family: Family, person: Id) {
  claim if fails { identical(family, old family) } else { family.has_lost_only(old family, person) }

  if not cut_off_by(family, person).is_empty() { fail OnlyLink {} }
  family.remove(person, denials.all(family))
  family.set_origins(true_origins(family))
}

// An origin for everyone but you. Each is from someone before them in the list, so none can loop.
fn true_origins(family: Family) -> List<(Id, Origin)> {
  claim are_in_order(result)

  var found = List<(Id, Origin)>()
  var described: List<Id> = [you]
  var waiting = family.everyone().filter(id => id != you)
  while not waiting.is_empty() {
    invariant are_in_order(found) and not waiting.has(you)
    invariant described.size == found.size + 1 and described[0] == you
    invariant every at in 0..found.size { described[at + 1] == found[at].0 }

    (person, origin) = next_origin(family, described.sorted(), waiting)
    found.push((person, origin))
    described.push(person)
    waiting.retain(id => id != person)
  }

  found
}

// People keep their own words for as long as anyone can. Then new ones go to someone who has lost
// theirs, or failing that, to someone who came up as the relative of such a person.
fn next_origin(family: Family, described: [Id], waiting: [Id]) -> (Id, Origin) {
  claim waiting.has(result.0) and described.has(result.1.of)

  for id in waiting {
    origin = family.people[id].origin else continue
    if described.has(origin.of) and fitting.leads_to(family, origin, id) { return (id, origin) }
  }

  for id in waiting.sorted_by(id => has_true_origin(family, id)) {
    for of in described {
      for kin in [Kin.parent, :sibling, :child, :spouse] {
        if fitting.leads_to(family, Origin { of, kin }, id) { return (id, Origin { of, kin }) }
      }
    }
  }

  panic("everyone who is left is linked to you")
}

fn has_true_origin(family: Family, id: Id) -> Bool {
  family.people[id].origin is some(origin) and fitting.leads_to(family, origin, id)
}
