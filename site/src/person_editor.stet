// A dialog in which to name someone, to say that they're in the drawing twice, or to remove them.
import unicode
import widgets/dialog
import ./ancestry { Id }
import ./family { Fact, Family, you }
import ./merging { Proposal, ends_by_joining }
import ./pedigree { Impossible }
import ./prompts
import ./removal
import ./session
import ./wording { both, capitalized, describe, listed }
import ./words { Sex }

pub view PersonEditor(family: Family, person: Id) {
  var name = family.people[person].name
  var sex = family.people[person].sex

  <dialog.Dialog aria-label="Edit this person" on.close={session.close_editor()}>
    <h2>{capitalized(describe(family, person))}</h2>
    <DetailsForm person={person} name={edit @name} sex={edit @sex}/>
    <MergeForm family={with_details(family, person, unicode.trim(@name), @sex)} person={person}/>
    if person != you { <RemoveButton family={family} person={person}/> }
  </dialog.Dialog>
}

fn with_details(family: Family, person: Id, name: Str, sex: Sex) -> Family {
  var edited = copy family
  if name != family.people[person].name or sex != family.people[person].sex {
    edited.set_details(person, name, sex)
  }

  edited
}

view DetailsForm(person: Id, edit name: Text, edit sex: Sex) {
  fn save() {
    session.set_details(person, unicode.trim(@name), @sex)
    session.close_editor()
  }

  <form on.submit={save()}>
    if person != you {
      <label>"Name" <input value={edit @name} maxlength="40" autocomplete="off"/></label>
    }
    <label>
      "Words to use"
      <select value={edit @sex}>
        for choice in Sex.all {
          <option value={choice.name}>
            {choice.pick("she, sister, aunt", "he, brother, uncle", "they, sibling, parent")}
          </option>
        }
      </select>
    </label>
    <footer>
      <button type="button" on.click={session.close_editor()}>"Cancel"</button>
      <button class="primary">"Save"</button>
    </footer>
  </form>
}

// `family` has the details that have been entered in the other form, and a merge saves those too.
view MergeForm(family: Family, person: Id) {
  var other: Id? = none
  live offers = offers_for(family, person, @other)

  claim before session.answer(given) {
    any offer in @offers { given == :merge_by_hand(offer.proposal) }
  }

  fn merge(at: Size) {
    if @offers[at].proposal.merges.is_empty() { return }
    details = family.people[person]
    if family != session.state.family { session.set_details(person, details.name, details.sex) }
    session.answer(:merge_by_hand(@offers[at].proposal))
    session.close_editor()
  }

  <div class="merge-form stack">
    <label>
      "The same person as"
      <select value={edit @other}>
        <option value="">"nobody else in the drawing"</option>
        for id in family.everyone() if id != person {
          <option value="{id}">{describe(family, id)}</option>
        }
      </select>
    </label>
    for at, offer in @offers key at {
      <form on.submit={merge(at)}>
        <p id="offer-{at}" role="status" class.danger={offer.proposal.merges.is_empty()}>
          {offer.note}
        </p>
        <footer>
          <button aria-describedby="offer-{at}" disabled={offer.proposal.merges.is_empty()}>
            if @offers.size > 1 { "Make them one person this way" } else { "Make them one person" }
          </button>
        </footer>
      </form>
    }
  </div>
}

// The merges that a button would make, if any, and what the user should know first.
data Offer { proposal: Proposal = Proposal {}, note: Text = "" }

fn offers_for(family: Family, person: Id, chosen: Id?) -> List<Offer> {
  claim every offer in result {
    offer.proposal.merges.is_empty()
      or (chosen is some(other) and ends_by_joining(offer.proposal.merges, person, other))
  }

  claim every offer in result {
    every answer in offer.proposal.withdrawn { offer.note.contains(reminder(family, answer)) }
  }

  other = chosen else return [Offer {}]
  proposals = merging.by_hand(family, person, other) catch reason {
    return [Offer { note: refusal(reason) }]
  }

  proposals.map(proposal => Offer { proposal, note: note_for(family, proposal) })
}

fn note_for(family: Family, proposal: Proposal) -> Text {
  claim every answer in proposal.withdrawn { result.contains(reminder(family, answer)) }

  var note = ""
  for answer in proposal.withdrawn {
    // Merges can leave one pair with both a new answer and an older save's.
    if not note.contains(reminder(family, answer)) { note.add("{reminder(family, answer)} ") }
  }

  note + prompts.consequences(family, proposal.merges)
}

fn reminder(family: Family, answer: Fact) -> Text {
  "You said earlier that {both(family, answer.one, answer.other)} are different people."
}

table refusal(reason: Impossible) -> Str {
  :own_ancestor  => "That would make someone their own ancestor."
  :third_parent  => "That would give someone three parents."
  :contradiction => "That goes against something you’ve already said."
}

view RemoveButton(family: Family, person: Id) {
  live cut_off = removal.cut_off_by(family, person)

  claim before session.remove(given) { given == person }

  fn remove() {
    session.close_editor()
    session.remove(person)
  }

  <div class="removal stack">
    // The second half of a double click on Edit could land here.
    <button
      type="button"
      class="danger"
      aria-describedby={if @cut_off.is_empty() { none } else { "only-link" }}
      disabled={not @cut_off.is_empty()}
      on.click={if event.click_count < 2 { remove() }}
    >
      "Remove this person"
    </button>
    if not @cut_off.is_empty() {
      <p id="only-link" class="muted">{only_link_note(family, @cut_off)}</p>
    }
  </div>
}

const most_named = 4

fn only_link_note(family: Family, cut_off: [Id]) -> Text {
  shown = if cut_off.size <= most_named { cut_off.size } else { most_named - 1 }
  var names = cut_off[..shown].map(id => describe(family, id))
  if shown < cut_off.size { names.push("{cut_off.size - shown} others") }
  "First remove {listed(names)}, whose only link to you is through this person."
}
