// A user who knows her real family, walks through it link by link, and answers truthfully. The
// interview must never leave her without a true answer, or draw anything that's false.
import random
import ./ancestry { Id }
import ./blood_model { expected_tie }
import ./family { Fact, Family, Person, you }
import ./interview { Answer, Interview }
import ./kin_builder { child_of }
import ./prompts
import ./words { Kin, Sex, Word }

// Three generations with remarriages and unmarried parents, in which no couple are blood relatives.
fn real_family(edit rng: random.Rng) -> Family {
  sexes = List.filled_by(6, at => Sex.all[at % 2])
  var real = Family()
  var elders = sexes.map(sex => real.add(Person { sex }))
  for _ in 0..2 {
    var couples = List<List<Id>>()
    for _ in 0..4 {
      (woman, man) = (elders[2 * rng.below(3)], elders[2 * rng.below(3) + 1])
      if expected_tie(real, woman, man) is not none { continue }
      couples.push([woman, man])
      if rng.below(3) > 0 { real.record(:married, woman, man) }
    }

    if couples.is_empty() { break }
    elders = sexes.map(sex => child_of(edit real, couples[rng.below(couples.size)], sex))
  }

  real
}

// `who` has the real person whom each card stands for.
type User { real: Family, interview: Interview, who: List<Id> }

fn User.relatives(self, person: Id, kin: Kin) -> List<Id> {
  match kin {
    :parent => @real.parents(person)
    :child => @real.children(person)
    :spouse => @real.spouses(person)
    else =>
      @real.everyone().filter(id => id != person and @real.shared_parents(person, id).size > 0)
  }
}

fn User.speak_of(edit self, meant: Id, word: Word) {
  @interview.say([word])
  @recognize_new_cards(meant)
  while prompts.next(@interview) is some(prompt) {
    truthful = prompt.choices.first_where(choice => @is_true(choice.answer, meant))
      else panic("there's no true answer to {prompt.title}")
    @interview.answer(truthful.answer)
    @recognize_new_cards(meant)
  }

  expect @who[@interview.current()] == meant
}

fn User.recognize_new_cards(edit self, meant: Id) {
  drawn = copy @interview.family
  for card in drawn.people[@who.size..] {
    if card.is_implied and card.origin is some(origin) {
      taken = drawn.parents(origin.of).filter_map(parent => @who.get(parent))
      free = @real.parents(@who[origin.of])
        .filter(id => not taken.has(id) and @real.people[id].sex.fits(card.sex))
      @who.push(free[0])
    } else {
      @who.push(meant)
    }
  }
}

fn User.is_true(self, answer: Answer, meant: Id) -> Bool {
  here = @interview.current()
  match answer {
    :known(person) => @who[person] == meant
    :someone_else(offered) => offered.all(person => @who[person] != meant)
    :shared_parents(parents) => parents.map(parent => @who[parent]).sorted()
      == @real.shared_parents(@who[here], meant).sorted()
    :same_person(merges) => merges.all(merge => @who[merge.kept] == @who[merge.gone])
    :other_parent(child, parent) => @real.parents(@who[child]).has(@who[parent])
    :siblings(one, other, share_both) =>
      share_both == (@real.shared_parents(@who[one], @who[other]).size == 2)
    :facts(facts) => facts.all(fact => @holds(fact))
    :namesake(_) | :meaning(_) | :merge_by_hand(_) | :stop => false
  }
}

fn User.holds(self, fact: Fact) -> Bool {
  (one, other) = (@who[fact.one], @who[fact.other])
  match fact.kind {
    :married => @real.knows(:married, one, other)
    :never_married => not @real.knows(:married, one, other)
    :different_people | :someone_else => one != other
    :not_parent => not @real.parents(other).has(one)
  }
}

fn User.check_drawing(self) {
  drawn = @interview.family
  expect drawn.facts.all(fact => @holds(fact))
  for card in drawn.everyone() {
    parents = drawn.parents(card).map(parent => @who[parent])
    expect parents.sorted() == @real.parents(@who[card]).filter(id => parents.has(id)).sorted()
    expect drawn.people[card].sex.fits(@real.people[@who[card]].sex)
    expect drawn.people[card].name.is_empty() or drawn.people[card].name == name_of(@who[card])
  }

  // Nobody whom she has mentioned is drawn twice.
  mentioned = drawn.everyone().filter(card => not drawn.people[card].is_implied)
  expect Set.of(mentioned.map(card => @who[card])).size == mentioned.size
}

// Families reuse names.
fn name_of(person: Id) -> Text { ["Ann", "Bo", "Cy", "Di"][person % 4] }

fn walk_at_random(edit rng: random.Rng, uses_names: Bool) {
  real = real_family(edit rng)
  born = real.everyone().filter(id => not real.parents(id).is_empty())
  var user = User { who: [born[rng.below(born.size)]], real, interview: Interview() }
  for _ in 0..20 {
    if rng.below(7) == 0 { user.interview.go_to(you) }
    kin = [Kin.parent, :child, :spouse, :sibling][rng.below(4)]
    relatives = user.relatives(user.who[user.interview.current()], kin)
    if relatives.is_empty() { continue }
    meant = relatives[rng.below(relatives.size)]
    sex = if rng.below(2) == 0 { Sex.unstated } else { user.real.people[meant].sex }

    // With two brothers called Bo, "brother Bo" has to mean the one who's been mentioned.
    is_clear = relatives.count(id => name_of(id) == name_of(meant)) == 1
    name = if uses_names and is_clear and rng.below(2) == 0 { name_of(meant) } else { "" }
    user.speak_of(meant, Word { kin, sex, name })
    user.check_drawing()
  }
}

test "true answers lead to the person who was meant, in a true drawing" (seed: u64) {
  set_time_limit(120s)
  var rng = random.new(seed)
  uses_names = each(false, true)

  // Few walks come back to someone from another side of the family, so each case takes several.
  for _ in 0..10 { walk_at_random(edit rng, uses_names) }
}
