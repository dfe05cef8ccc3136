// Random families that are small and intermarried. They're full of half, double and removed
// cousins, which a random interview seldom reaches.
import json
import random
import ./ancestry { Id }
import ./family { Family, Person, you }
import ./generations
import ./interview { Interview }
import ./origins { Origin }
import ./words { Sex }

const generation_size = 4
const family_size = 5 * generation_size

pub fn tangled_family(seed: u64) -> Family {
  var rng = random.new(seed)
  var family = Family()
  for id in 1..family_size {
    origin = Origin { of: you, kin: :cousin }
    _ = family.add(Person { name: "P{id}", sex: Sex.all[rng.below(3)], origin })
  }

  // Equally near ancestors are chosen by id, so an id mustn't give away a generation.
  var ids = family.everyone()
  rng.shuffle(edit ids)
  for first in generation_size..family_size by generation_size {
    for child in ids[first..first + generation_size] {
      for parent in picked_parents(ids[..first], edit rng) { family.add_parent(child, parent) }
    }
  }

  for _ in 0..4 {
    (one, other) = (ids[rng.below(family_size)], ids[rng.below(family_size)])
    if one != other { family.record(:married, one, other) }
  }

  for id in ids {
    if generations.offsets(family)[id] is none { family.record(:married, you, id) }
  }

  family
}

// It's usually a couple from the youngest of the elders, who are paired off two by two.
fn picked_parents(elders: [Id], edit rng: random.Rng) -> List<Id> {
  at = elders.size - 1 - rng.below(generation_size)
  match rng.below(6) {
    0 | 1 => [elders[at]]
    2 => [elders[at], elders[rng.below(elders.size)]]
    else => [elders[at], elders[at ^ 1]]
  }
}

// An interview in that family whose chain ends at `person`.
pub fn ending_at(family: Family, person: Id) -> Interview {
  json.decode<Interview>(`{"family":` + json.encode(family) + `,"trail":` + "[{person}]" + `}`)
}
