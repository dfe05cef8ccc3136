// A dialog in which to name someone, or to say that they're in the drawing twice.
import unicode
import widgets/dialog
import ./ancestry { Id }
import ./family { Family, Merge, you }
import ./merging { ends_by_joining }
import ./pedigree { Impossible }
import ./prompts
import ./session
import ./wording { capitalized, describe }
import ./words { Sex }

pub view PersonEditor(family: Family, person: Id) {
  var name = family.people[person].name
  var sex = family.people[person].sex

  <dialog.Dialog aria-label="Edit this person" on.close={session.close_editor()}>
    <h2>{capitalized(describe(family, person))}</h2>
    <DetailsForm person={person} name={edit @name} sex={edit @sex}/>
    <MergeForm family={with_details(family, person, unicode.trim(@name), @sex)} person={person}/>
  </dialog.Dialog>
}

fn with_details(family: Family, person: Id, name: Str, sex: Sex) -> Family {
  var edited = copy family
  if name != family.people[person].name or sex != family.people[person].sex {
    edited.set_details(person, name, sex)
  }

  edited
}

view DetailsForm(person: Id, edit name: Text, edit sex: Sex) {
  fn save() {
    session.set_details(person, unicode.trim(@name), @sex)
    session.close_editor()
  }

  <form on.submit={save()}>
    if person != you {
      <label>"Name" <input value={edit @name} maxlength="40" autocomplete="off"/></label>
    }
    <label>
      "Words to use"
      <select value={edit @sex}>
        for choice in Sex.all {
          <option value={choice.name}>
            {choice.pick("she, sister, aunt", "he, brother, uncle", "they, sibling, parent")}
          </option>
        }
      </select>
    </label>
    <footer>
      <button type="button" on.click={session.close_editor()}>"Cancel"</button>
      <button class="primary">"Save"</button>
    </footer>
  </form>
}

// `family` has the details that have been entered in the other form, and a merge saves those too.
view MergeForm(family: Family, person: Id) {
  var other: Id? = none
  live offers = offers_for(family, person, @other)

  claim before session.answer(given) {
    any offer in @offers { given == :same_person(offer.merges) }
  }

  fn merge(at: Size) {
    if @offers[at].merges.is_empty() { return }
    details = family.people[person]
    if family != session.state.family { session.set_details(person, details.name, details.sex) }
    session.answer(:same_person(@offers[at].merges))
    session.close_editor()
  }

  <div class="merge-form stack">
    <label>
      "The same person as"
      <select value={edit @other}>
        <option value="">"nobody else in the drawing"</option>
        for id in family.everyone() if id != person {
          <option value="{id}">{describe(family, id)}</option>
        }
      </select>
    </label>
    for at, offer in @offers key at {
      <form on.submit={merge(at)}>
        <p id="offer-{at}" role="status" class.danger={offer.merges.is_empty()}>{offer.note}</p>
        <footer>
          <button aria-describedby="offer-{at}" disabled={offer.merges.is_empty()}>
            if @offers.size > 1 { "Make them one person this way" } else { "Make them one person" }
          </button>
        </footer>
      </form>
    }
  </div>
}

// The merges that a button would make, if any, and what the user should know first.
data Offer { merges: List<Merge> = [], note: Text = "" }

fn offers_for(family: Family, person: Id, chosen: Id?) -> List<Offer> {
  claim every offer in result {
    offer.merges.is_empty()
      or (chosen is some(other) and ends_by_joining(offer.merges, person, other))
  }

  other = chosen else return [Offer {}]
  plans = merging.plans(family, person, other) catch reason {
    return [Offer { note: refusal(reason) }]
  }

  plans.map(plan => Offer { merges: plan.merges, note: prompts.consequences(family, plan.merges) })
}

table refusal(reason: Impossible) -> Str {
  :own_ancestor  => "That would make someone their own ancestor."
  :third_parent  => "That would give someone three parents."
  :contradiction => "That goes against something you’ve already said."
}
