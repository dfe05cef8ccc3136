// Follows a chain one link at a time, and stops wherever it has to ask something.
import json { Json }
import ./ancestry { Id }
import ./doubts { Doubt }
import ./family { Fact, Family, Merge, Person, you }
import ./fitting
import ./links { add_relative, imply_parent, unmentioned_parent }
import ./merging { Proposal }
import ./names
import ./origins { Origin }
import ./removal
import ./words { Kin, Link, Sex, Step, Word, routes }

// A word of the chain, and the person that it led to.
pub data Mention { kin: Kin, person: Id }
Mention is Json

// Those who were offered for the word that's being followed, or for its next link, and got the
// answer "Someone else". That becomes a fact once there's a second person for it to be about.
data Declined { for_word: List<Id> = [], for_link: List<Id> = [] }
Declined is Json

pub type Question =
  | which_namesake(name: Text)
  | offer(word: Word, people: List<Id>)
  | meaning(word: Word)
  | which_parent(word: Word, parents: List<Id>)
  | shared_parents(link: Link)
  | doubt(doubt: Doubt)

pub type Answer =
  | namesake(person: Id)
  | meaning(links: List<Link>)
  | known(person: Id)
  | someone_else(offered: List<Id>)
  | shared_parents(parents: List<Id>)
  | same_person(merges: List<Merge>)
  | merge_by_hand(proposal: Proposal)
  | other_parent(child: Id, parent: Id)
  | siblings(one: Id, other: Id, share_both: Bool)
  | facts(facts: List<Fact>)
  | stop

// The merges to which the user agrees by giving this answer.
pub fn Answer.merges(self) -> List<Merge> {
  match self {
    :same_person(merges) => merges
    :merge_by_hand(proposal) => proposal.merges
    else => []
  }
}

pub type Interview {
  pub readonly family: Family,
  pub readonly chain: List<Mention> = [],
  // The words that are still to be followed, and what's left of the first one.
  pub readonly words: List<Word> = [],
  pub readonly links: List<Link> = [],
  // The person that word started from, and those it has passed since.
  trail: List<Id> = [you],
  // The name that the chain begins with, while it's being asked who is meant.
  pub readonly opening_name: Text? = none,
  // A none isn't written, so an older save's text stays as its steps' checksum has it.
  declined: Declined? = none,
}
  // The chain only names people who are in the family. A saved interview is tested against these as
  // it's read.
  claim @trail.size > 0 and every id in @trail { @family.has(id) }
  claim every mention in @chain { @family.has(mention.person) }
  claim if @declined is some(declined) {
    (every id in declined.for_word { @family.has(id) })
      and (every id in declined.for_link { @family.has(id) })
  }
  // The links are part of a word, and one that looks a step back has someone there.
  claim if @links.size > 0 {
    @words.size > 0 and (@trail.size > 1 or not @links[0].step.looks_back())
  }
  // Nobody is merged except by an answer, or removed except by `remove`. This covers any method
  // that's added later.
  claim every method except [answer, merge] {
    @family.merges == old @family.merges and @family.people.size >= old @family.people.size
  }
  claim every method except [remove] { @family.removed == old @family.removed }
  // A word that led to someone who'd been mentioned would be a merge too, so only `go_unasked` may
  // do that. Of the exceptions, `go_to`, `start_from` and `remove` begin a new chain, `answer` has
  // its own claim, and the rest move to whoever their caller names.
  claim every method except [
    answer,
    go_to,
    start_from,
    remove,
    pick,
    go_unasked,
    arrive,
    stand_at,
    merge,
  ] {
    if Interview.go_unasked never called { reaches_only_newcomers(old self, self) }
  }
  claim every method { @family.keeps_mentions(old @family) }

pub Interview is Json

// Whether each word since `was` has led to a different person, whom it was the first to mention.
spec fn reaches_only_newcomers(was: Interview, now: Interview) -> Bool {
  was.chain.is_prefix_of(now.chain)
    and (every at in was.chain.size..now.chain.size { is_first_mention(was, now, at) })
    and (every id in now.trail { was.trail.has(id) or not was.family.is_mentioned(id) })
    and now.family.keeps_mentions(was.family)
}

spec fn is_first_mention(was: Interview, now: Interview, at: Int) -> Bool {
  require 0 <= at < now.chain.size

  person = now.chain[at].person
  not was.family.is_mentioned(person)
    and now.family.is_mentioned(person)
    and every earlier in was.chain.size..at { now.chain[earlier].person != person }
}

pub fn Interview.new() -> Interview { Interview { family: Family() } }

// Whether it's as Start over leaves it, which is also how a first visit begins. No other change
// leaves it so, not even removing the last relative.
pub fn Interview.is_cleared(self) -> Bool { self == Interview() }

// The person whom the chain has reached.
pub fn Interview.current(self) -> Id { @trail[@trail.size - 1] }

pub fn Interview.question(self) -> Question? {
  if @opening_name is some(name) { return :which_namesake(name) }
  if doubts.first(@family) is some(doubt) { return :doubt(doubt) }
  if @words.is_empty() { return :doubt(try doubts.marriage(@family, @current())) }
  if @obvious() is not none { return none }
  word = @sought()
  offered = fitting.offered(@family, word, @fitting())
  if word.kin != :parent and not offered.is_empty() { return :offer(word, offered) }
  if @links.first() is some(link) { return @question_about(link) }
  if word.readings().size > 1 { :meaning(word) } else { none }
}

fn Interview.question_about(self, link: Link) -> Question? {
  person = @current()
  parents = @family.parents(person).filter(parent => not @ruled_out().has(parent))
  match link.step {
    :sibling | :half_sibling if @family.parents(person).size == 2 => :shared_parents(link)
    :parent if unmentioned_parent(@family, person, link.sex) is not none => none
    :parent
      if @family.parents(person).size == 2
        or parents.any(parent => @family.people[parent].sex.fits(link.sex)) =>
          :which_parent(@sought(), parents)
    else => none
  }
}

// Whether the next person to be reached is the one whom the word means, and not someone on the way
// to them. That's so of a word that hasn't been begun, too.
fn Interview.is_on_last_link(self) -> Bool { @links.size <= 1 }

// Whom the interview is looking for. That's the next word until it's been begun, and then each of
// its links, the last of which has the name.
fn Interview.sought(self) -> Word {
  link = @links.first() else return @words[0]
  Word { ..link.word(), name: if @is_on_last_link() { @words[0].name } else { "" } }
}

fn Interview.fitting(self) -> List<Id> {
  ways: List<List<Step>> = if @links.is_empty() {
    routes(@words[0].kin)
  } else {
    [[@links[0].step]]
  }

  fitting.people(@family, @trail, ways, @sought().sex).filter(id => not @ruled_out().has(id))
}

fn Interview.obvious(self) -> Id? { fitting.obvious(@family, @current(), @sought(), @fitting()) }

// The aunt who wasn't meant may still be on the way to the one who was, who is her wife.
fn Interview.ruled_out(self) -> List<Id> {
  declined = @declined else return []
  if @is_on_last_link() { declined.for_word } else { declined.for_link }
}

pub fn Interview.say(edit self, chain: [Word]) {
  claim @family.is_mentioned((old self).current())

  // The chain may be going on from an implied parent whose card was picked.
  @family.mention(@current(), :unstated)
  @words.extend(chain)
  @advance()
}

// Starts a new chain from whoever has that name, or else asks which of them is meant.
pub fn Interview.start_from(edit self, name: Str, chain: [Word]) {
  claim before Interview.say(start, _) {
    names.answers_to(start.family.people[start.current()].name, name)
  }

  if @family.called(name) is [only] {
    @go_to(only)
    @say(chain)
  } else {
    @go_to(you)
    @opening_name = name
    @words = chain
  }
}

pub fn Interview.answer(edit self, answer: Answer) {
  claim if succeeds { @family.merges == old @family.merges + answer.merges() }

  // Nobody disappears from the family unless the answer says who they really are.
  claim every id: Id {
    if succeeds and (old @family).has(id) and not @family.has(id) {
      (answer is :same_person(agreed) and any merge in agreed { merge.gone == id })
        or (answer is :merge_by_hand(made) and any merge in made.merges { merge.gone == id })
    }
  }

  // An earlier answer is withdrawn only by a merge by hand that lists it.
  claim before Family.withdraw(_, answers) {
    answer is :merge_by_hand(proposal) and answers == proposal.withdrawn
  }

  // Apart from `go_unasked`, a word leads to someone who'd been mentioned only if this is the
  // answer that picks them.
  claim before Interview.pick(_, person) { answer == :known(person) }
  claim if Interview.go_unasked never called and answer is not :namesake(_) {
    every at in old @chain.size..@chain.size {
      is_first_mention(old self, self, at)
        or (at == old @chain.size and answer == :known(@chain[at].person))
    }
  }

  claim if answer is :known(person) { @family.is_mentioned(person) }

  match answer {
    :namesake(person) => {
      chain = copy @words
      @go_to(person)
      @say(chain)
    }
    :meaning(reading) => @begin_word(reading)
    :known(person) => @pick(person)
    :someone_else(offered) => @decline(offered)
    :shared_parents(parents) => @add_next(parents)
    :same_person(merges) => @merge(merges)
    :merge_by_hand(proposal) => {
      @family.withdraw(proposal.withdrawn)
      @merge(proposal.merges)
    }
    :other_parent(child, parent) => @family.add_parent(child, parent)
    :siblings(one, other, share_both) => @settle_siblings(one, other, share_both)
    :facts(facts) => for fact in facts { @family.record(fact.kind, fact.one, fact.other) }
    :stop => @stand_at(@trail[0])
  }

  // An answer ends one word at most.
  prove answer is :namesake(_) or old @chain.size <= @chain.size <= old @chain.size + 1

  // That word leads to a newcomer, or to the person who was picked.
  prove answer is :namesake(_) or every at in old @chain.size..@chain.size {
    @family.is_mentioned(@chain[at].person)
      and (not (old @family).is_mentioned(@chain[at].person) or answer == :known(@chain[at].person))
  }

  @advance()
}

// Starts the chain again from someone, by the words that describe them.
pub fn Interview.go_to(edit self, person: Id) {
  @stand_at(person)
  @chain.clear()
  var at = person
  while @family.people[at].origin is some(origin) {
    @chain.insert(0, Mention { kin: origin.kin, person: at })
    at = origin.of
  }
}

pub fn Interview.set_details(edit self, person: Id, name: Str, sex: Sex) {
  @family.set_details(person, name, sex)
  @advance()
}

// Takes someone out of the family, and goes back to you.
pub fn Interview.remove(edit self, person: Id) {
  claim if fails { identical(self, old self) } else { @family.has_lost_only(old @family, person) }
  claim if succeeds {
    @family.has(you) and @current() == you and @chain.is_empty() and @words.is_empty()
  }

  // An empty interview would be taken for Start over, whose steps don't outlast a reload.
  claim if succeeds { self != Interview() }

  var rest = copy @family
  removal.remove(edit rest, person)
  self = Interview { family: rest }
}

fn Interview.stand_at(edit self, person: Id) {
  require @family.has(person)

  @words.clear()
  @links.clear()
  @trail = [person]
  @opening_name = none
  @declined = none
}

fn Interview.decline(edit self, offered: [Id]) {
  require offered.all(id => @family.has(id))

  var declined = @declined else Declined {}
  if @is_on_last_link() {
    declined.for_word.extend(offered)
  } else {
    declined.for_link.extend(offered)
  }

  @declined = declined
}

// Follows the words as far as the next question.
pub fn Interview.advance(edit self) {
  while not @words.is_empty() and @question() is none {
    if @obvious() is some(person) {
      @go_unasked(person)
    } else if @links.is_empty() {
      @begin_word(@words[0].readings()[0])
    } else {
      @follow_link()
    }
  }
}

fn Interview.pick(edit self, person: Id) {
  claim @current() == person and @family.is_mentioned(person)
  claim @chain == old @chain
    or @chain == old @chain + [Mention { kin: (old @words)[0].kin, person }]

  @arrive(person)
}

fn Interview.go_unasked(edit self, person: Id) {
  proved require fitting.is_beyond_doubt(@family, @current(), @sought(), @fitting(), person)

  @arrive(person)
}

fn Interview.begin_word(edit self, reading: [Link]) {
  require @words.size > 0 and not reading[0].step.looks_back()

  @links = reading
}

fn Interview.follow_link(edit self) {
  require @links.size > 0

  // This covers the links inside a word, such as the mother on the way to a grandmother.
  claim if @links != old @links {
    @links == (old @links)[1..] and not (old @family).is_mentioned(@current())
  }

  // Without a question, it leads to a card that's already there only if nobody else could be meant.
  spec parents = (old @family).parents((old self).current())
  claim if @links != old @links and @current() < old @family.people.size {
    parents.size == 2 and every parent in parents {
      (old @family).people[parent].sex.fits((old @links)[0].sex) == (parent == @current())
    }
  }

  (link, person) = (@links[0], @current())
  if link.step is :sibling | :half_sibling {
    // Once both parents are there, the interview asks which of them are shared.
    _ = imply_parent(edit @family, person)
  } else if link.step == :parent and unmentioned_parent(@family, person, link.sex) is some(parent) {
    @arrive(parent)
  } else {
    @add_next([])
  }
}

fn Interview.add_next(edit self, shared_parents: [Id]) {
  claim if succeeds { @current() == old @family.people.size }

  link = @links[0]
  origin = if @is_on_last_link() {
    Origin { of: @trail[0], kin: @words[0].kin }
  } else {
    Origin { of: @current(), kin: link.step.kin }
  }

  person = Person { sex: link.sex, origin }
  added = add_relative(edit @family, @trail, link.step, person, shared_parents, @ruled_out())
  @arrive(added)
}

fn Interview.arrive(edit self, person: Id) {
  require @family.has(person)
  claim @current() == person and @family.is_mentioned(person)

  // It adds nobody and changes nobody's parents. The only facts that it adds are answers of
  // "Someone else".
  claim @family.pedigree == old @family.pedigree and (old @family.facts).is_prefix_of(@family.facts)
  claim every fact in @family.facts[old @family.facts.size..] { fact.kind == :someone_else }
  claim if old @declined is none { @family.facts == old @family.facts }
  claim every other in (old self).ruled_out() { @family.knows(:someone_else, person, other) }

  // No name is lost.
  claim every id, card in old @family.people { id == person or @family.people[id] == card }
  claim names.are_kept(
    @family.people[person].name,
    (old @family).people[person].name,
    (old self).sought().name,
  )

  (word, others) = (@sought(), @ruled_out())
  @family.mention(person, word.sex, word.name)
  for other in others { @family.record(:someone_else, person, other) }
  if @is_on_last_link() {
    @links.clear()
    @chain.push(Mention { kin: @words.remove(0).kin, person })
    @trail = [person]
    @declined = none
  } else {
    _ = @links.remove(0)
    @trail.push(person)
    if edit @declined is some(declined) { declined.for_link.clear() }
  }
}

fn Interview.merge(edit self, merges: [Merge]) {
  claim if succeeds { @family.merges == old @family.merges + merges }
  claim @family.people.size == old @family.people.size
  claim @chain.size == old @chain.size

  for merge in merges {
    @family.merge(merge)
    for edit id in @trail { id = merge.rename(id) }
    for edit mention in @chain { mention.person = merge.rename(mention.person) }
    @declined = @declined.map(declined => Declined {
      for_word: declined.for_word.map(id => merge.rename(id)),
      for_link: declined.for_link.map(id => merge.rename(id)),
    })
  }
}

fn Interview.settle_siblings(edit self, one: Id, other: Id, share_both: Bool) {
  parent = imply_parent(edit @family, one)
  if share_both {
    @family.add_parent(other, parent)
  } else {
    @family.record(:not_parent, parent, other)
  }
}
