// Takes a person out of a family, and leaves it whole for the others.
import ./ancestry { Id }
import ./denials
import ./family { Family }
import ./generations

pub data OnlyLink {}

// Those whose only link to you is through `person`.
pub fn cut_off_by(family: Family, person: Id) -> List<Id> {
  offsets = generations.offsets(family, avoiding: person)
  family.everyone().filter(id => id != person and offsets[id] is none)
}

// Everyone has to be linked to you, and nobody else may be removed, so it refuses to cut anyone
// off.
pub fn remove(edit family: Family, person: Id) {
  claim if fails { identical(family, old family) } else { family.has_lost_only(old family, person) }
  claim before Family.remove(_, _) { denials.mark_older_answers called }

  if not cut_off_by(family, person).is_empty() { fail OnlyLink {} }
  denials.mark_older_answers(edit family)
  family.remove(person)
  family.redescribe()
}
