// What Edit offers for a person, and the notes by its buttons.
import ./ancestry { Id }
import ./family { Fact, Family }
import ./merging { Proposal, ends_by_joining }
import ./pedigree { Impossible }
import ./prompts
import ./wording { both, describe, listed }
import ./words { Sex }

// The family as it would be with these details saved.
pub fn with_details(family: Family, person: Id, name: Str, sex: Sex) -> Family {
  var edited = copy family
  if name != family.people[person].name or sex != family.people[person].sex {
    edited.set_details(person, name, sex)
  }

  edited
}

// What one button of the merge form stands for. `note` is what the user should know first.
pub type Offer = nobody_picked | refused(reason: Impossible) | merge(proposal: Proposal, note: Text)

pub fn Offer.can_merge(self) -> Bool { self is :merge(_, _) }

pub fn Offer.note(self) -> Text {
  match self {
    :nobody_picked => ""
    :refused(reason) => refusal(reason)
    :merge(_, note) => note
  }
}

// There's more than one offer if the two people's parents could pair up in more than one way.
pub fn offers_for(family: Family, person: Id, chosen: Id?) -> List<Offer> {
  claim every offer in result {
    if offer is :merge(proposal, _) {
      chosen is some(other) and ends_by_joining(proposal.merges, person, other)
    }
  }

  claim every offer in result {
    if offer is :merge(proposal, _) {
      every answer in proposal.withdrawn { offer.note().contains(reminder(family, answer)) }
    }
  }

  other = chosen else return [:nobody_picked]
  proposals = merging.by_hand(family, person, other) catch reason { return [:refused(reason)] }
  proposals.map(proposal => :merge(proposal, note_for(family, proposal)))
}

fn note_for(family: Family, proposal: Proposal) -> Text {
  claim every answer in proposal.withdrawn { result.contains(reminder(family, answer)) }

  var note = ""
  for answer in proposal.withdrawn {
    // Merges can leave one pair with both a new answer and an older save's.
    if not note.contains(reminder(family, answer)) { note.add("{reminder(family, answer)} ") }
  }

  note + prompts.consequences(family, proposal.merges)
}

fn reminder(family: Family, answer: Fact) -> Text {
  "You said earlier that {both(family, answer.one, answer.other)} are different people."
}

table refusal(reason: Impossible) -> Str {
  :own_ancestor  => "That would make someone their own ancestor."
  :third_parent  => "That would give someone three parents."
  :contradiction => "That goes against something you’ve already said."
}

const most_named = 4

// Why someone can't be removed yet.
pub fn only_link_note(family: Family, cut_off: [Id]) -> Text {
  shown = if cut_off.size <= most_named { cut_off.size } else { most_named - 1 }
  var names = cut_off[..shown].map(id => describe(family, id))
  if shown < cut_off.size { names.push("{cut_off.size - shown} others") }
  "First remove {listed(names)}, whose only link to you is through this person."
}
