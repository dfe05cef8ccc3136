// A dialog in which to name someone, to say that they're in the drawing twice, or to remove them.
import unicode
import widgets/dialog
import ./ancestry { Id }
import ./editing { offers_for, only_link_note, with_details }
import ./family { Family, you }
import ./removal
import ./session
import ./wording { capitalized, describe }
import ./words { Sex }

pub view PersonEditor(family: Family, person: Id) {
  var name = family.people[person].name
  var sex = family.people[person].sex

  <dialog.Dialog aria-label="Edit this person" on.close={session.close_editor()}>
    <h2>{capitalized(describe(family, person))}</h2>
    <DetailsForm person={person} name={edit @name} sex={edit @sex}/>
    <MergeForm family={with_details(family, person, unicode.trim(@name), @sex)} person={person}/>
    if person != you { <RemoveButton family={family} person={person}/> }
  </dialog.Dialog>
}

view DetailsForm(person: Id, edit name: Text, edit sex: Sex) {
  fn save() {
    session.set_details(person, unicode.trim(@name), @sex)
    session.close_editor()
  }

  <form on.submit={save()}>
    if person != you {
      <label>"Name" <input value={edit @name} maxlength="40" autocomplete="off"/></label>
    }
    <label>
      "Words to use"
      <select value={edit @sex}>
        for choice in Sex.all {
          <option value={choice.name}>
            {choice.pick("she, sister, aunt", "he, brother, uncle", "they, sibling, parent")}
          </option>
        }
      </select>
    </label>
    <footer>
      <button type="button" on.click={session.close_editor()}>"Cancel"</button>
      <button class="primary">"Save"</button>
    </footer>
  </form>
}

// `family` has the details that have been entered in the other form, and a merge saves those too.
view MergeForm(family: Family, person: Id) {
  var other: Id? = none
  live offers = offers_for(family, person, @other)

  claim before session.answer(given) {
    any offer in @offers {
      offer is :merge(proposal, _) and given == :merge_by_hand(proposal)
    }
  }

  fn merge(at: Size) {
    if not @offers[at].can_merge() { return }
    details = family.people[person]
    if family != session.state.family { session.set_details(person, details.name, details.sex) }

    // The offers follow the family, so the one to take is read once the details are saved.
    if @offers[at] is :merge(proposal, _) { session.answer(:merge_by_hand(proposal)) }
    session.close_editor()
  }

  <div class="merge-form stack">
    <label>
      "The same person as"
      <select value={edit @other}>
        <option value="">"nobody else in the drawing"</option>
        for id in family.everyone() if id != person {
          <option value="{id}">{describe(family, id)}</option>
        }
      </select>
    </label>
    for at, offer in @offers key at {
      <form on.submit={merge(at)}>
        <p id="offer-{at}" role="status" class.danger={not offer.can_merge()}>{offer.note()}</p>
        <footer>
          <button aria-describedby="offer-{at}" disabled={not offer.can_merge()}>
            if @offers.size > 1 { "Make them one person this way" } else { "Make them one person" }
          </button>
        </footer>
      </form>
    }
  </div>
}

view RemoveButton(family: Family, person: Id) {
  live cut_off = removal.cut_off_by(family, person)

  claim before session.remove(given) { given == person }

  fn remove() {
    session.close_editor()
    session.remove(person)
  }

  <div class="removal stack">
    // The second half of a double click on Edit could land here.
    <button
      type="button"
      class="danger"
      aria-describedby={if @cut_off.is_empty() { none } else { "only-link" }}
      disabled={not @cut_off.is_empty()}
      on.click={if event.click_count < 2 { remove() }}
    >
      "Remove this person"
    </button>
    if not @cut_off.is_empty() {
      <p id="only-link" class="muted">{only_link_note(family, @cut_off)}</p>
    }
  </div>
}
