// Reads a saved interview, which may have been damaged or edited by hand.
import json
import ./family { Family }
import ./generations
import ./interview { Interview }

// Decoding tests the claims on Interview, Family and Pedigree. This adds what they leave out.
pub fn read(text: Str) -> Interview? {
  interview = try json.try_decode<Interview>(text)
  if can_be_drawn(interview.family) { interview } else { none }
}

fn can_be_drawn(family: Family) -> Bool {
  (offsets, marriages) = (generations.offsets(family), family.marriages())
  family.everyone().all(id => offsets[id] is not none)
    and Set.of(marriages).size == marriages.size
    and family.pedigree.has_room()
}
