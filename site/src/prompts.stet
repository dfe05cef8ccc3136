// Puts each question into words, with the answers to choose from.
import ./ancestry { Id }
import ./doubts { Match }
import ./family { Fact, Family, Merge, you }
import ./interview { Answer, Interview }
import ./merging { ends_by_joining }
import ./names
import ./words { Link, Word, spoken_links }
import ./wording { both, capitalized, describe, pronoun, whose }

// `person` is whoever the choice points to in the drawing.
pub data Choice { label: Text, detail: Text = "", person: Id? = none, answer: Answer }
pub data Prompt { title: Text, hint: Text, about: List<Id>, choices: List<Choice> }

pub fn next(interview: Interview) -> Prompt? {
  claim if result is some(prompt) {
    every choice in prompt.choices { points_to_whom_it_picks(prompt, choice) }
  }

  (family, person) = (interview.family, interview.current())
  match try interview.question() {
    :which_namesake(name) => which_namesake(family, name)
    :offer(word, people) => offer(family, person, word, people)
    :meaning(word) => meaning(family, person, word)
    :which_parent(word, parents) => which_parent(family, person, word, parents)
    :shared_parents(link) => shared_parents(family, person, link)
    :doubt(:same_person(newcomer, matches)) => same_person(family, newcomer, matches)
    :doubt(:other_parent(child, partners)) => other_parent(family, child, partners)
    :doubt(:half_or_full(one, other)) => half_or_full(family, one, other)
    :doubt(:married(one, other)) => married(family, one, other)
  }
}

// A choice that merges says "Yes", and joins the person in question with the card that it marks.
// One that leads to a known person marks that person. None overrules an earlier answer.
spec fn points_to_whom_it_picks(prompt: Prompt, choice: Choice) -> Bool {
  match choice.answer {
    :same_person(merges) => choice.label.starts_with("Yes, that’s ")
      and prompt.about is [person]
      and choice.person is some(other)
      and ends_by_joining(merges, person, other)
    :known(person) | :namesake(person) => choice.person == person
    :merge_by_hand(_) => false
    else => true
  }
}

fn which_namesake(family: Family, name: Str) -> Prompt {
  claim every choice in result.choices { points_to_whom_it_picks(result, choice) }
  claim every choice in result.choices {
    choice.answer is :namesake(id) and names.answers_to(family.people[id].name, name)
  }

  Prompt {
    title: "Which {name} do you mean?",
    hint: "More than one person has that name.",
    about: [],
    choices: family.called(name)
      .map(id => Choice { ..known_person(family, id), answer: :namesake(id) }),
  }
}

fn meaning(family: Family, person: Id, word: Word) -> Prompt {
  owner = whose(family, person)
  Prompt {
    title: "Who do you mean by {owner} {word.text()}?",
    hint: "That word can go more than one way through a family.",
    about: [person],
    choices: word.readings().map(reading => Choice {
      label: if reading[0].sex == :unstated {
        "I’m not sure"
      } else {
        capitalized("{owner} {spoken_links(reading)}")
      },
      answer: :meaning(reading),
    }),
  }
}

fn offer(family: Family, person: Id, word: Word, people: [Id]) -> Prompt {
  claim every choice in result.choices { points_to_whom_it_picks(result, choice) }

  nobody = Choice { label: "Someone else", answer: :someone_else(people) }
  who_is(family, person, word, people.map(id => known_person(family, id)) + [nobody])
}

fn known_person(family: Family, person: Id) -> Choice {
  claim result.person == person and result.answer == :known(person)

  Choice { label: capitalized(describe(family, person)), person, answer: :known(person) }
}

fn which_parent(family: Family, child: Id, word: Word, parents: [Id]) -> Prompt {
  var choices = List<Choice>()
  for parent in parents {
    known = known_person(family, parent)
    if family.people[parent].sex.fits(word.sex) {
      choices.push(known)
    } else if family.people[parent].is_implied {
      is_second = family.parents(child).any(other => family.people[other].sex == word.sex)
      choices.push(Choice {
        ..known,
        label: "The other parent",
        detail: if is_second { "There are two {word.text()}s." } else { "" },
      })
    }
  }

  choices.push(
    if family.parents(child).size < 2 {
      Choice { label: "Someone else", detail: "A second parent.", answer: :someone_else(parents) }
    } else {
      Choice {
        label: "Neither parent",
        detail: "Nobody has a third, so the chain stops before this link.",
        answer: :stop,
      }
    }
  )

  who_is(family, child, word, choices)
}

fn who_is(family: Family, person: Id, word: Word, take choices: List<Choice>) -> Prompt {
  Prompt {
    title: "Who is {whose(family, person)} {word.text()}?",
    hint: "It may be someone who is already in the drawing.",
    about: [person],
    choices,
  }
}

const sibling_hint = "Sharing just one makes them half-siblings, and their children half-cousins."

fn shared_parents(family: Family, person: Id, link: Link) -> Prompt {
  pair = "{describe(family, person)} and {pronoun(family, person)} {link.word().text()}"
  halves = family.parents(person).map(parent => Choice {
    label: "Only {describe(family, parent)}",
    person: parent,
    answer: :shared_parents([parent]),
  })

  if link.step == :half_sibling {
    hint = "Half-siblings have just one in common."
    return Prompt { title: "Which parent do {pair} share?", hint, about: [person], choices: halves }
  }

  full = Choice { label: "Both parents", answer: :shared_parents(family.parents(person)) }
  Prompt {
    title: "Do {pair} share one parent or both?",
    hint: sibling_hint,
    about: [person],
    choices: [full] + halves,
  }
}

fn same_person(family: Family, person: Id, matches: [Match]) -> Prompt {
  yeses = matches.map(found => Choice {
    label: "Yes, that’s {candidate(family, found.other, person)}",
    detail: consequences(family, found.merges),
    person: found.other,
    answer: :same_person(found.merges),
  })

  no = Choice {
    label: "No, someone else",
    answer: :facts(matches.map(found => Fact(:someone_else, person, found.other))),
  }

  suspect = if matches.all(found => found.other == matches[0].other) {
    candidate(family, matches[0].other, person)
  } else {
    "one of these"
  }

  Prompt {
    title: "Is {describe(family, person)} the same person as {suspect}?",
    hint: "They stay separate people unless you say so.",
    about: [person],
    choices: yeses + [no],
  }
}

// An implied "father" was only a guess, so he's offered to a mother's wife as "the other parent".
fn candidate(family: Family, other: Id, newcomer: Id) -> Text {
  if family.people[other].sex.fits(family.people[newcomer].sex) { return describe(family, other) }
  origin = family.people[other].origin else return describe(family, other)
  if family.people[other].is_implied and origin.kin == :parent {
    "{whose(family, origin.of)} other parent"
  } else {
    describe(family, other)
  }
}

// Spells out every merge but the last, which is the one that was asked about.
pub fn consequences(family: Family, merges: [Merge]) -> Text {
  merges[..merges.size - 1]
    .map(merge => "Then {both(family, merge.kept, merge.gone)} are one person too.")
    .join(" ")
}

fn other_parent(family: Family, child: Id, partners: [Id]) -> Prompt {
  known = family.parents(child)[0]
  named = partners.map(partner => Choice {
    label: capitalized(describe(family, partner)),
    detail: full_sibling_note(family, child, known, partner),
    person: partner,
    answer: :other_parent(child, partner),
  })

  nobody = Choice {
    label: "Someone else",
    answer: :facts(partners.map(partner => Fact(:not_parent, partner, child))),
  }

  Prompt {
    title: "Who is {whose(family, child)} other parent?",
    hint: "One parent is {describe(family, known)}. The other decides who is full, half or step.",
    about: [child],
    choices: named + [nobody],
  }
}

fn full_sibling_note(family: Family, child: Id, known: Id, partner: Id) -> Text {
  sibling =
    family.children(known).first_where(other => family.parents(other).has(partner)) else return ""
  "Then {both(family, sibling, child)} share both parents."
}

fn half_or_full(family: Family, one: Id, other: Id) -> Prompt {
  parent = family.parents(one)[0]
  Prompt {
    title: "Do {both(family, one, other)} share one parent or both?",
    hint: sibling_hint,
    about: [one, other],
    choices: [
      Choice { label: "Both parents", answer: :siblings(one, other, true) },
      Choice {
        label: "Only {describe(family, parent)}",
        person: parent,
        answer: :siblings(one, other, false),
      },
    ],
  }
}

fn married(family: Family, one: Id, other: Id) -> Prompt {
  Prompt {
    title: "Did {both(family, one, other)} marry?",
    hint: "Step and in-law terms need a marriage.",
    about: [one, other],
    choices: [
      Choice { label: "Yes", answer: :facts([Fact(:married, one, other)]) },
      Choice { label: "No", answer: :facts([Fact(:never_married, one, other)]) },
    ],
  }
}
