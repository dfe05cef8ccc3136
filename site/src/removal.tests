// The rules of a removal, without the page. Its button is tested in remove_button.tests.
import json
import ./family { Merge, Person, you }
import ./interviewee { finished, told }
import ./origins { Origin, has_true_origin, is_described_through }
import ./prompts
import ./saving
import ./tangled { ending_at, tangled_family }
import ./wording { describe }

fn without(family: Family, name: Str) -> Family {
  var rest = copy family
  remove(edit rest, family.called(name)[0])
  rest
}

fn descriptions(family: Family) -> List<Text> {
  family.everyone().filter(id => id != you).map(id => describe(family, id))
}

fn with_tom_and_his_sister() -> Family {
  told("my daughter Rosa's son Tom's sister", ["Both parents"]).family
}

test "those who came up through a removed person get new words, even from a later card" {
  family = with_tom_and_his_sister()
  expect descriptions(family) == ["Rosa", "Tom", "Tom’s father", "Tom’s sister"]
  expect descriptions(without(family, "Tom"))
    == ["Rosa", "Rosa’s daughter’s father", "Rosa’s daughter"]
}

test "a word that only passed through the removed person is replaced too" {
  var family = told("my grandson", ["Your daughter’s son"]).family
  family.set_details(1, "Eva", :female)
  wife = family.add(Person { name: "Bea", origin: Origin { of: you, kin: :spouse } })
  family.record(:married, you, wife)
  family.add_parent(2, wife)
  expect descriptions(family) == ["Eva", "your grandson", "Bea"]
  expect descriptions(without(family, "Eva")) == ["Bea’s son", "Bea"]
}

test "words that are still true are kept, though a shorter way has come up" {
  family = told("my brother Ben's sister Liz's brother", [
    "Both parents", "Someone else", "Both parents", "Someone else", "Both parents",
  ]).family
  expect descriptions(without(family, "Ben"))
    == ["your mother", "your father", "Liz", "Liz’s brother"]
}

test "a merge with a card that someone is now described through makes no loop of words" {
  var family = Family()
  for (of, name) in [(0, "Tom"), (1, ""), (0, ""), (3, "")] {
    _ = family.add(Person { name, origin: Origin { of, kin: :spouse } })
  }

  for (one, other) in [(0, 1), (1, 2), (0, 3), (3, 4), (4, 2)] {
    family.record(:married, one, other)
  }

  family = without(family, "Tom")
  expect describe(family, 2) == "your spouse’s spouse’s spouse"
  family.merge(Merge(2, 3))
  expect descriptions(family) == ["your spouse", "your spouse’s spouse"]
}

test "a save whose words go round in a loop is refused" {
  text = json.encode(ending_at(without(with_tom_and_his_sister(), "Tom"), you))
  expect saving.read(text) is not none and text.contains(`"of":1,`)
  expect saving.read(text.replace(`"of":1,`, each(`"of":3,`, `"of":4,`))) is none
}

// A plain model, which spreads out from you until it finds nobody new.
fn linked_without(family: Family, person: Id) -> List<Id> {
  var linked: List<Id> = [you]
  for _ in family.everyone() {
    linked = family.everyone().filter(
      id => id != person and linked.any(other => {
        id == other
          or family.parents(id).has(other)
          or family.parents(other).has(id)
          or family.knows(:married, id, other)
      })
    )
  }

  linked
}

test "a removal is refused just if it would cut someone off, and leaves true words" (seed: u64) {
  set_time_limit(120s)
  var family = tangled_family(seed)
  for person in family.everyone()[1..] {
    (before, linked) = (copy family, linked_without(family, person))
    lost = family.everyone().filter(id => id != person and not linked.has(id))
    expect cut_off_by(family, person) == lost
    if not lost.is_empty() {
      expect remove(edit family, person) fails OnlyLink {}
      expect family == before
      continue
    }

    remove(edit family, person)
    expect family.everyone() == linked
    for id in linked[1..] {
      expect has_true_origin(family, id) and is_described_through(family, id, you)
    }
  }
}

test "in any interview, whoever can be removed leaves a save that loads, and is never asked about" (
  seed: u64,
) {
  set_time_limit(120s)
  start = finished(seed, 15)
  removable = start.family.everyone()[1..].filter(id => cut_off_by(start.family, id).is_empty())

  // Somebody always can be, so any branch can be taken off from its far end.
  expect not removable.is_empty() or start.family.everyone() == [you]
  for person in removable {
    var interview = copy start
    interview.remove(person)
    expect interview.current() == you and interview.chain.is_empty()
    expect saving.read(json.encode(interview)) == interview
    while prompts.next(interview) is some(prompt) {
      expect not prompt.about.has(person) and prompt.choices.all(choice => choice.person != person)
      interview.answer(prompt.choices[0].answer)
    }
  }
}
