import random
import ./cousins { Span }
import ./interviewee { act_at_random, finished, tell, told }
import ./kinship
import ./prompts
import ./phrase
import ./route

fn started(text: Str) -> Interview {
  var interview = Interview()
  interview.say(phrase.read(text))
  interview
}

fn term(interview: Interview) -> Text {
  route.text(interview.family, route.between(interview.family, you, interview.current()))
}

test "a chain with nothing in doubt runs to its end" {
  interview = started("wife's mother's father")
  expect interview.question() is none and term(interview) == "grandfather-in-law"
}

test "a chain waits at a sibling, and goes on once the parents are settled" {
  var interview = started("brother's daughter")
  expect interview.question() is some(:shared_parents(_)) and interview.current() == you
  interview.answer(:shared_parents([interview.family.parents(you)[0]]))
  expect interview.question() is none and term(interview) == "half-niece"
}

test "a second mention of a mother goes to her" {
  var interview = started("mother")
  before = copy interview.family
  tell(edit interview, "mother", [])
  expect interview.question() is none and interview.current() == 1 and interview.family == before
}

test "a mother is asked about if the other parent could be one too" {
  var interview = started("mother")
  tell(edit interview, "parent", ["Someone else"])
  sex = each(Sex.all)
  interview.set_details(interview.current(), "", sex)
  tell(edit interview, "mother", [])
  expect (interview.question() is none) == (sex == :male)
}

test "a second mention of a parent waits for the user, unless both give the sex" {
  (first, second) = each(("parent", "mother"), ("mother", "parent"), ("parent", "parent"))
  var interview = started(first)
  tell(edit interview, "{second}'s father", [])
  expect interview.question() is some(:which_parent(_, _)) and interview.current() == you
  interview.answer(:stop)
  expect interview.question() is none and interview.family.everyone().size == 2
}

test "an implied mother is reached without a question, even inside a word" {
  var interview = started("brother")
  interview.answer(:shared_parents(interview.family.parents(you)))
  (brother, mother) = (interview.current(), interview.family.parents(you)[0])
  interview.say(phrase.read("grandfather"))
  interview.answer(:meaning([
    Link { step: :parent, sex: :female },
    Link { step: :parent, sex: :male },
  ]))
  expect interview.question() is none and interview.family.parents(mother) == [interview.current()]
  interview.go_to(each(you, brother))
  interview.say(phrase.read("mother"))
  expect interview.question() is none and interview.current() == mother
}

test "after a merge, the chain goes on from the person who's kept" {
  var interview = told("son's mother's husband's father", ["Someone else"])
  some(:doubt(:same_person(_, matches))) = interview.question() else panic("he may be you")
  expect interview.family.everyone().size == 4
  interview.answer(:same_person(matches[0].merges))
  expect term(interview) == "father"
  expect interview.chain.map(mention => mention.person) == [1, 2, you, 4]
}

test "each word, taken the usual way, leads to someone who is called that" {
  word = Word { kin: each(Kin.all), sex: each(Sex.all) }
  var interview = Interview()
  interview.say([word])
  while prompts.next(interview) is some(prompt) { interview.answer(prompt.choices[0].answer) }
  expect term(interview) == if word.kin == :cousin { "first cousin" } else { word.text() }
}

// A plain model: every ancestor, once for each line that leads to them, with that line's length.
fn lines_up(family: Family, id: Id) -> List<(Id, Int)> {
  var lines: List<(Id, Int)> = [(id, 0)]
  for parent in family.parents(id) {
    for (ancestor, length) in lines_up(family, parent) { lines.push((ancestor, length + 1)) }
  }

  lines
}

fn shortest_spans(family: Family, one: Id, other: Id) -> List<Span> {
  var spans = List<Span>()
  for (mine, up) in lines_up(family, one) {
    for (theirs, down) in lines_up(family, other) {
      if mine == theirs { spans.push(Span { up, down }) }
    }
  }

  spans.filter(span => spans.all(rival => span.up + span.down <= rival.up + rival.down))
}

test "in any interview, terms match the model and agree from both sides" (seed: u64) {
  set_time_limit(120s)
  family = finished(seed, 20).family
  everyone = family.everyone()
  for at, one in everyone {
    for other in everyone[..at] {
      terms = kinship.between(family, one, other).map(found => found.term)
      expect terms == kinship.between(family, other, one).map(found => found.term.reversed())
      spans = shortest_spans(family, one, other)
      expect terms.any(found => found is :blood(_, _)) == not spans.is_empty()
      expect family.pedigree.blood_relatives(one)[other] == not spans.is_empty()
      for found in terms {
        if found is :blood(span, _) { expect spans.has(span) }
      }
    }

    expect one == you or route.between(family, you, one).last()?.to == one
  }
}

test "nobody is called a half-sibling for want of asking" (seed: u64) {
  set_time_limit(120s)
  family = finished(seed, 30).family
  for one in family.everyone() {
    for other in family.everyone() {
      if one == other or family.shared_parents(one, other).size != 1 { continue }
      if family.parents(one).size == 2 { continue }

      // The other's second parent was ruled out by the user, or can't be a parent of their own
      // ancestor.
      expect family.parents(other).any(
        parent => family.knows(:not_parent, parent, one)
          or family.pedigree.descends_from(parent, one)
      )
    }
  }
}

test "in any interview, a word offers those who fit, and reaching one changes nobody's parents" (
  seed: u64,
) {
  set_time_limit(120s)
  var rng = random.new(seed)
  var start = finished(seed, 20)

  // Going on from an implied parent mentions them, and any doubt about who they are comes first.
  start.say([])
  while start.question() is not none { act_at_random(edit start, edit rng) }
  (was, from) = (start.family, start.current())
  for kin in Kin.all {
    word = Word { kin, sex: Sex.all[rng.below(3)], name: ["", "", "Ann", "Bo"][rng.below(4)] }
    fits = fitting.people(was, [from], routes(kin), word.sex)
    if fits.is_empty() { continue }
    (is_asked, expected) = expected_offer(was, from, word, fits)
    var said = copy start
    said.say([word])
    for person in expected {
      var reached = copy said
      if is_asked {
        offered = (prompts.next(said)?.choices else []).filter_map(choice => choice.person)
        expect offered.filter(id => not was.people[id].is_implied).sorted() == expected
        reached.answer(:known(person))
      }

      now = reached.family
      expect reached.current() == person and reached.words.is_empty()
      expect now.pedigree == was.pedigree and now.facts == was.facts
      expect was.everyone().all(id => id == person or now.people[id] == was.people[id])
      expect now.people[person].name.starts_with(was.people[person].name)
      expect word.name.is_empty() or is_called(now, person, word.name)
      expect word.sex == :unstated or now.people[person].sex == word.sex
    }
  }
}

// A plain model: whether the page asks, and whom it offers or goes to.
fn expected_offer(family: Family, from: Id, word: Word, fits: [Id]) -> (Bool, List<Id>) {
  if word.name.is_empty() {
    is_plain = word.kin == :parent
      and word.sex != :unstated
      and family.people[fits[0]].sex == word.sex
      and family.parents(from).count(id => family.people[id].sex.fits(word.sex)) == 1
    return (not is_plain, fits)
  }

  named = fits.filter(id => is_called(family, id, word.name))
  if named.size == 1 { return (false, named) }
  (true, fits.filter(id => named.has(id) or family.people[id].name == "" or word.kin == :parent))
}

fn is_called(family: Family, id: Id, name: Str) -> Bool {
  family.people[id].name.lower_ascii().contains(name.lower_ascii())
}
