// The people who have come up so far, and all that's been said about them.
import json { Json }
import ./ancestry { Id }
import ./names
import ./origins { Origin, owners_of }
import ./pedigree { Impossible, Pedigree, are_detached, are_handed_over }
import ./words { Sex }

pub const you: Id = 0

pub data Person {
  name: Text = "",
  sex: Sex = :unstated,
  origin: Origin? = none,
  // Whether they're only here as the parent of two siblings. Their sex is then just a guess.
  is_implied: Bool = false,
}

Person is Json

// Only `not_parent` has a direction: `one` isn't a parent of `other`. Two people are
// `different_people` because of a link, as siblings are, and `someone_else` because of that answer.
pub type FactKind = married | never_married | different_people | not_parent | someone_else
FactKind is Json

pub data Fact { kind: FactKind, one: Id, other: Id }
Fact is Json { kind as "tie" }

pub fn Fact.new(kind: FactKind, one: Id, other: Id) -> Fact {
  if kind == :not_parent { return Fact { kind, one, other } }
  Fact { kind, one: min(one, other), other: max(one, other) }
}

// Two people who turned out to be one. The earlier id is kept, so nobody replaces `you`.
pub data Merge { kept: Id, gone: Id } where kept < gone
Merge is Json

pub fn Merge.new(one: Id, other: Id) -> Merge {
  Merge { kept: min(one, other), gone: max(one, other) }
}

pub type Family {
  pub readonly people: List<Person>,
  pub readonly pedigree: Pedigree,
  pub readonly facts: List<Fact>,
  pub readonly merges: List<Merge>,
  pub readonly removed: List<Id> = [],
}
  claim @people.size == @pedigree.parents.size and @people.size > 0
  // Every parent, fact and origin is about people who are still in the family. A saved family is
  // tested against these as it's read.
  claim every merge in @merges { merge.gone < @people.size }
  claim every id in @removed { you < id < @people.size }
  // allow(slow-guard): each merge or removal takes a click, so there are few.
  claim every fact in @facts {
    remains(fact.one, @people.size, @merges, @removed)
      and remains(fact.other, @people.size, @merges, @removed)
  }
  // allow(slow-guard): as above.
  claim every child in 0..@people.size {
    every parent in @pedigree.parents[child] {
      remains(child, @people.size, @merges, @removed)
        and remains(parent, @people.size, @merges, @removed)
    }
  }
  // allow(slow-guard): as above.
  claim every person in @people {
    if person.origin is some(origin) { remains(origin.of, @people.size, @merges, @removed) }
  }
  // Nobody is described as their own relative, however far round.
  claim origins.never_loop(owners_of(@people))
  // That allows any order. But only a removal can leave someone described by way of a later card,
  // so a save that has this with no removal is damaged, and until one a merge replaces no origin.
  claim @removed.size > 0 or every id, person in @people {
    if person.origin is some(origin) { origin.of < id }
  }
  // Only three methods change anyone's parents. This covers any method that's added later.
  claim every method except [add_parent, merge, remove] {
    @people.size >= old @people.size and every id in 0..@people.size {
      @parents(id) == if id < old @people.size { (old self).parents(id) } else { [] }
    }
  }
  // Nothing that's been said is forgotten, unless it's withdrawn or is about someone who's removed.
  // Marking an answer keeps every fact too, as its own claim says.
  claim every method except [merge, withdraw, mark_as_answers, remove] {
    (old @facts).is_prefix_of(@facts)
  }
  claim every method except [remove] { @removed == old @removed }
  claim every method { @keeps_mentions(old self) }

// An empty `removed` isn't written, so an older save's text stays as its steps' checksum has it.
pub Family is Json { omits_defaults = true }

pub fn Family.new() -> Family {
  var pedigree = Pedigree()
  pedigree.add_person()
  Family { people: [Person {}], pedigree, facts: [], merges: [] }
}

// Someone stays in the family until they're merged into someone else, or removed.
pub fn Family.has(self, id: Id) -> Bool { remains(id, @people.size, @merges, @removed) }

// Whether someone is among the first `count` people, and hasn't been merged away or removed.
fn remains(id: Id, count: Int, merges: [Merge], removed: [Id]) -> Bool {
  id < count and not merges.any(merge => merge.gone == id) and not removed.has(id)
}

// Whether the user has spoken of someone. That's false of an implied parent, and of an id that's
// still to be given out.
pub spec fn Family.is_mentioned(self, id: Id) -> Bool {
  id < @people.size and not @people[id].is_implied
}

// Whether everyone who had been mentioned in `was` still counts as mentioned.
pub spec fn Family.keeps_mentions(self, was: Family) -> Bool {
  every id: Id {
    if was.is_mentioned(id) { @is_mentioned(id) }
  }
}

// Whether this is `was` without one person, and with all else that it had. Only the words that
// describe people may differ, and the kind of an older save's "No, someone else".
pub spec fn Family.has_lost_only(self, was: Family, gone: Id) -> Bool {
  @people.size == was.people.size
    and @merges == was.merges
    and @removed == was.removed + [gone]
    and (every id: Id { @has(id) == (was.has(id) and id != gone) })
    and (every id in 0..@people.size {
      if @has(id) {
        Person { ..@people[id], origin: none } == Person { ..was.people[id], origin: none }
      }
    })
    and are_detached(was.pedigree.parents, @pedigree.parents, gone)
    and (every fact in was.facts {
      fact.one == gone or fact.other == gone or any now in @facts { stands_for(now, fact) }
    })
    and (every now in @facts {
      any fact in was.facts { stands_for(now, fact) }
    })
}

spec fn stands_for(now: Fact, fact: Fact) -> Bool {
  now == fact or (fact.kind == :different_people and now == Fact { ..fact, kind: :someone_else })
}

pub fn Family.everyone(self) -> List<Id> {
  List.filled_by(@people.size, id => Id(id)).filter(id => @has(id))
}

pub fn Family.called(self, name: Str) -> List<Id> {
  @everyone().filter(id => names.answers_to(@people[id].name, name))
}

pub fn Family.parents(self, id: Id) -> [Id] { @pedigree.parents[id] }

pub fn Family.children(self, id: Id) -> List<Id> {
  List.filled_by(@people.size, child => Id(child)).filter(child => @parents(child).has(id))
}

pub fn Family.shared_parents(self, one: Id, other: Id) -> List<Id> {
  @parents(one).filter(parent => @parents(other).has(parent))
}

pub fn Family.marriages(self) -> List<Fact> { @facts.filter(fact => fact.kind == :married) }

pub spec fn Family.are_married(self, one: Id, other: Id) -> Bool {
  @facts.has(Fact { kind: :married, one, other })
    or @facts.has(Fact { kind: :married, one: other, other: one })
}

pub fn Family.spouses(self, id: Id) -> List<Id> {
  @facts
    .filter(fact => fact.kind == :married and (fact.one == id or fact.other == id))
    .map(fact => if fact.one == id { fact.other } else { fact.one })
}

// Each pair who have married or had a child together.
pub fn Family.couples(self) -> List<(Id, Id)> {
  var found = @marriages().map(fact => (fact.one, fact.other))
  for parents in @pedigree.parents {
    [one, other] = parents else continue
    couple = (min(one, other), max(one, other))
    if not found.has(couple) { found.push(couple) }
  }

  found
}

pub fn Family.partners(self, id: Id) -> List<Id> {
  @couples()
    .filter(((one, other)) => one == id or other == id)
    .map(((one, other)) => if one == id { other } else { one })
}

pub fn Family.knows(self, kind: FactKind, one: Id, other: Id) -> Bool {
  @facts.has(Fact(kind, one, other))
}

pub fn Family.record(edit self, kind: FactKind, one: Id, other: Id) {
  require @has(one) and @has(other)
  claim @knows(kind, one, other)
  claim @facts == old @facts or @facts == old @facts + [Fact(kind, one, other)]

  if not @knows(kind, one, other) { @facts.push(Fact(kind, one, other)) }
}

pub fn Family.withdraw(edit self, answers: [Fact]) {
  claim @facts == (old @facts).filter(fact => not answers.has(fact))

  @facts.retain(fact => not answers.has(fact))
}

// Records that these facts came from "No, someone else". denials.stet says why one may not show it.
pub fn Family.mark_as_answers(edit self, answers: [Fact]) {
  proved require every fact in answers { fact.kind == :different_people }
  claim @facts.size == old @facts.size
  claim every at, fact in old @facts { stands_for(@facts[at], fact) }

  @facts =
    @facts.map(fact => if answers.has(fact) { Fact { ..fact, kind: :someone_else } } else { fact })
}

pub fn Family.add(edit self, take person: Person) -> Id {
  require @has(person.origin?.of else you)

  @people.push(person)
  proof origins.adding_or_dropping_makes_no_loop(owners_of(old @people), owners_of(@people))
  @pedigree.add_person()
  @people.size - 1
}

// `apart` is the fact that says a second parent isn't the first.
pub fn Family.add_parent(edit self, child: Id, parent: Id, apart: FactKind = :different_people) {
  require @has(child) and @has(parent)
  claim @people.size == old @people.size
  claim if fails { identical(self, old self) }
  claim every id in 0..@people.size {
    every other in 0..@people.size {
      @parents(id).has(other)
        == ((old self).parents(id).has(other) or (succeeds and id == child and other == parent))
    }
  }

  if @knows(:not_parent, parent, child) { fail Impossible.contradiction }
  @pedigree.add_parent(child, parent)
  if @parents(child) is [one, other] { @record(apart, one, other) }
}

pub fn Family.set_details(edit self, id: Id, name: Str, sex: Sex) {
  claim @is_mentioned(id)

  @people[id] = Person { name, sex, origin: @people[id].origin }
}

// Notes that the chain has reached someone, by a word that may give their sex and a name.
pub fn Family.mention(edit self, id: Id, sex: Sex, name: Str = "") {
  claim @is_mentioned(id)

  @people[id] = combined(@people[id], Person { name, sex })
}

pub fn Family.merge(edit self, merge: Merge) {
  require @has(merge.kept) and @has(merge.gone)
  claim if fails { identical(self, old self) } else { @merges == old @merges + [merge] }
  claim @people.size == old @people.size
  claim if succeeds and (old self).is_mentioned(merge.gone) { @is_mentioned(merge.kept) }

  // Neither card's name is lost, and nor is a sex that was stated.
  claim if succeeds {
    keeps_details(@people[merge.kept], (old @people)[merge.kept], (old @people)[merge.gone])
  }

  // Every parent, child and fact is handed over, and none is made up.
  claim if succeeds {
    are_handed_over(old @pedigree.parents, @pedigree.parents, merge.kept, merge.gone)
  }

  claim if succeeds { are_renamed(old @facts, @facts, merge) }

  if @are_known_apart(merge.kept, merge.gone) { fail Impossible.contradiction }
  var pedigree = copy @pedigree
  pedigree.merge(merge.kept, merge.gone)
  facts = renamed_facts(@facts, merge)
  if facts.any(fact => is_contradicted(fact, facts, pedigree)) { fail Impossible.contradiction }

  prove every child in 0..@people.size {
    every parent in 0..@people.size {
      if pedigree.parents[child].has(parent) {
        @has(child) and @has(parent) and child != merge.gone and parent != merge.gone
      }
    }
  }

  var people = origins.after_merge(self, merge)
  people[merge.kept] = combined(people[merge.kept], people[merge.gone])
  self = Family { people, pedigree, facts, merges: @merges + [merge], removed: @removed }
}

// Takes someone out, with their parent links and all that's been said about them. Their id isn't
// given out again. Anyone who came up as their relative is left with no origin.
pub fn Family.remove(edit self, gone: Id) {
  require @has(gone) and gone != you
  claim @has_lost_only(old self, gone)

  var pedigree = copy @pedigree
  pedigree.detach(gone)

  // The cards that were merged away are blanked too, since they may have this person's name.
  people = List.filled_by(@people.size, id => if id == gone or not @has(id) {
    Person {}
  } else if @people[id].origin?.of == gone {
    Person { ..@people[id], origin: none }
  } else {
    @people[id]
  })

  facts = @facts.filter(fact => fact.one != gone and fact.other != gone)
  proof origins.adding_or_dropping_makes_no_loop(owners_of(@people), owners_of(people))
  self = Family { people, pedigree, facts, merges: @merges, removed: @removed + [gone] }
}

// Gives new words to those whose own no longer lead to them.
pub fn Family.redescribe(edit self) {
  require @removed.size > 0

  @people = origins.after_removal(self)
}

pub fn Merge.rename(self, id: Id) -> Id {
  if id == @gone { @kept } else { id }
}

pub fn Family.are_known_apart(self, one: Id, other: Id) -> Bool {
  (first, second) = (@people[one], @people[other])
  not (first.sex.fits(second.sex) or first.is_implied or second.is_implied)
    or @knows(:different_people, one, other)
    or @knows(:someone_else, one, other)
}

spec fn keeps_details(now: Person, first: Person, second: Person) -> Bool {
  names.are_kept(now.name, first.name, second.name)
    and (now.sex == first.sex or first.sex == :unstated or first.is_implied)
    and (now.sex == second.sex or second.sex == :unstated or second.is_implied)
}

// Whether `now` has just the facts of `was`, with one of the merged people in place of the other.
spec fn are_renamed(was: [Fact], now: [Fact], merge: Merge) -> Bool {
  (every fact in was {
    any updated in now { becomes(fact, updated, merge) }
  })
    and (every updated in now {
      any fact in was { becomes(fact, updated, merge) }
    })
}

spec fn becomes(fact: Fact, updated: Fact, merge: Merge) -> Bool {
  one = if fact.one == merge.gone { merge.kept } else { fact.one }
  other = if fact.other == merge.gone { merge.kept } else { fact.other }
  updated.kind == fact.kind
    and ((updated.one == one and updated.other == other)
      or (fact.kind != :not_parent and updated.one == other and updated.other == one))
}

fn renamed_facts(facts: [Fact], merge: Merge) -> List<Fact> {
  claim are_renamed(facts, result, merge)

  var renamed = List<Fact>()
  for at, fact in facts {
    invariant every done in facts[..at] {
      wanted = Fact(done.kind, merge.rename(done.one), merge.rename(done.other))
      renamed.has(wanted) or (wanted != done and facts.has(wanted))
    }

    updated = Fact(fact.kind, merge.rename(fact.one), merge.rename(fact.other))
    if updated == fact or not facts.has(updated) { renamed.push(updated) }
  }

  renamed
}

fn is_contradicted(fact: Fact, facts: [Fact], pedigree: Pedigree) -> Bool {
  match fact.kind {
    :not_parent => pedigree.parents[fact.other].has(fact.one)
    :never_married => facts.has(Fact { ..fact, kind: :married })
    :married | :different_people | :someone_else => fact.one == fact.other
  }
}

// What's known of one person from two mentions. A sex that was stated wins over a guess.
fn combined(first: Person, second: Person) -> Person {
  knows_better = first.sex == :unstated or (first.is_implied and second.sex != :unstated)
  Person {
    name: names.combined(first.name, second.name),
    sex: if knows_better { second.sex } else { first.sex },
    origin: first.origin,
    is_implied: first.is_implied and second.is_implied,
  }
}
