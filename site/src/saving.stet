// Reads a saved interview and its steps, which may have been damaged or edited by hand.
import json
import xxh
import ./generations
import ./history { History }
import ./interview { Interview }

// Decoding tests the claims on Interview, Family and Pedigree. This adds what they leave out.
pub fn read(text: Str) -> Interview? {
  interview = try json.try_decode<Interview>(text)
  if can_be_shown(interview) { interview } else { none }
}

// An older save, or one of its steps, may be waiting on a question that's no longer asked.
pub fn resumed(saved: Interview) -> Interview {
  var interview = copy saved
  interview.advance() catch _ { panic("a link that needs no question is always possible") }
  interview
}

// The steps are saved apart from their interview, so a checksum of both goes in front of them.
pub fn write_steps(steps: History, interview: Interview) -> Text {
  body = json.encode(steps)
  "{checksum(body, interview)} {body}"
}

pub fn read_steps(text: Str, interview: Interview) -> History? {
  claim if result is some(steps) {
    every step in steps.past + steps.future { can_be_shown(step) }
  }

  (sum, some(body)) = text.cut(' ') else return none
  if sum != checksum(body, interview) { return none }
  steps = try json.try_decode<History>(body)
  if (steps.past + steps.future).all(step => can_be_shown(step)) { steps } else { none }
}

fn checksum(body: Str, interview: Interview) -> Text {
  "{xxh.xxh32(body, seed: xxh.xxh32(json.encode(interview)))}"
}

fn can_be_shown(interview: Interview) -> Bool {
  family = interview.family
  (offsets, marriages) = (generations.offsets(family), family.marriages())
  family.everyone().all(id => offsets[id] is not none)
    and Set.of(marriages).size == marriages.size
    and family.pedigree.has_room()
    and not (interview.opening_name is some(name) and family.called(name).is_empty())
}
