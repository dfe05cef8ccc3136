// How each person is described, as in "Rosa's son", and how a merge or a removal changes that. This
// file keeps the rule that nobody is described as their own relative.
import json { Json }
import ./ancestry { Id }
import ./family { Family, Merge, Person, you }
import ./fitting
import ./words { Kin }

// Someone is described as the `kin` of another person, who is their owner. That's how they first
// came up, until a removal makes it untrue. They then get another, which may be of a later person.
pub data Origin { of: Id, kin: Kin }
Origin is Json

pub fn owners_of(people: [Person]) -> List<Id?> { people.map(person => person.origin?.of) }

// Whether the words that lead to `person` pass through `other`.
pub fn is_described_through(family: Family, person: Id, other: Id) -> Bool {
  spec owners = owners_of(family.people)
  claim result == passes_through(owners, person, other)
  claim if result { other != person }
  claim if result and family.removed.is_empty() { other < person }

  var at = person
  while family.people[at].origin is some(origin) {
    invariant at <= person or family.removed.size > 0

    if origin.of == other { return true }
    at = origin.of
  }

  false
}

// Everyone, described by way of the card that's kept in place of the one that's gone. If the kept
// one's own words would then come back round to it, it takes the other's.
pub fn after_merge(family: Family, merge: Merge) -> List<Person> {
  require merge.gone < family.people.size
  claim never_loop(owners_of(result))

  var people = family.people.map(person => Person {
    ..person,
    origin: person.origin.map(origin => Origin { ..origin, of: merge.rename(origin.of) }),
  })

  if is_described_through(family, merge.kept, merge.gone) {
    people[merge.kept].origin = people[merge.gone].origin
  }

  proof merging_makes_no_loop(owners_of(family.people), owners_of(people), merge.kept, merge.gone)
  people
}

// Everyone, with words that truly lead to them. Those who have left the family have none.
pub fn after_removal(family: Family) -> List<Person> {
  claim never_loop(owners_of(result))

  (listed, count) = (true_origins(family), family.people.size)
  places = List.filled_by(count, id => listed.find_where(((person, _)) => person == id))
  people = List.filled_by(count, id => Person {
    ..family.people[id],
    origin: places[id].map(at => listed[at].1),
  })

  proof ranked_owners_never_loop(owners_of(people), places.map(at => at else -1))
  people
}

// An origin for everyone but you. Each is from someone before them in the list, so none can loop.
fn true_origins(family: Family) -> List<(Id, Origin)> {
  claim are_in_order(result)
  claim every (_, origin) in result { family.has(origin.of) }

  var found = List<(Id, Origin)>()
  var described: List<Id> = [you]
  var waiting = family.everyone().filter(id => id != you)
  while not waiting.is_empty() {
    invariant are_in_order(found) and not waiting.has(you)
    invariant every id in described + waiting { family.has(id) }
    invariant described.size == found.size + 1 and described[0] == you
    invariant every at in 0..found.size { described[at + 1] == found[at].0 }

    (person, origin) = next_origin(family, described.sorted(), waiting)
    found.push((person, origin))
    described.push(person)
    waiting.retain(id => id != person)
  }

  found
}

// Whether each is someone other than you, and a relative of you or of someone before them.
spec fn are_in_order(listed: [(Id, Origin)]) -> Bool {
  every at, (id, origin) in listed {
    id != you and (origin.of == you or any earlier in 0..at { listed[earlier].0 == origin.of })
  }
}

// People keep their own words for as long as anyone can. Then new ones go to someone who has lost
// theirs, or failing that, to someone who came up as the relative of such a person.
fn next_origin(family: Family, described: [Id], waiting: [Id]) -> (Id, Origin) {
  claim waiting.has(result.0) and described.has(result.1.of)

  for id in waiting {
    origin = family.people[id].origin else continue
    if described.has(origin.of) and fitting.leads_to(family, origin, id) { return (id, origin) }
  }

  for id in waiting.sorted_by(id => has_true_origin(family, id)) {
    for of in described {
      for kin in [Kin.parent, :sibling, :child, :spouse] {
        if fitting.leads_to(family, Origin { of, kin }, id) { return (id, Origin { of, kin }) }
      }
    }
  }

  panic("everyone who is left is linked to you")
}

pub fn has_true_origin(family: Family, id: Id) -> Bool {
  family.people[id].origin is some(origin) and fitting.leads_to(family, origin, id)
}

// The rest of this file is the rule and its proof. Throughout, `owners[id]` is that person's owner.

// How many owners there are in a row from `id`, counting no more than `most`.
spec fn count_owners(owners: [Id?], id: Id, most: Int) -> Int {
  decreases max(most, 0)
  claim 0 <= result <= max(most, 0)

  if most <= 0 or id >= owners.size { return 0 }
  owner = owners[id] else return 0
  1 + count_owners(owners, owner, most - 1)
}

// How many links a person's description has. It ends even if a damaged save has a loop.
fn depth(owners: [Id?], id: Id) -> Int {
  claim result == count_owners(owners, id, owners.size)

  var at = id
  for links in 0..owners.size {
    some(some(owner)) = owners.get(at) else return links
    at = owner
  }

  owners.size
}

// Everyone's description is longer than their owner's, so none can come back round.
pub fn never_loop(owners: [Id?]) -> Bool {
  every id in 0..owners.size {
    match owners[id] {
      some(owner) => owner < owners.size and depth(owners, owner) < depth(owners, id)
      none => true
    }
  }
}

// Whether following exactly `steps` owners from `id` leads to `other`.
spec fn is_reached_in(owners: [Id?], id: Id, other: Id, steps: Int) -> Bool {
  decreases max(steps, 0)

  if steps <= 0 { return id == other }
  id < owners.size and owners[id] is some(owner) and is_reached_in(owners, owner, other, steps - 1)
}

pub proof fn nobody_is_their_own_relative(owners: [Id?], id: Id, steps: Int) {
  require never_loop(owners)
  claim if steps > 0 { not is_reached_in(owners, id, id, steps) }

  owners_are_shallower(owners, id, id, steps)
}

proof fn owners_are_shallower(owners: [Id?], id: Id, other: Id, steps: Int) {
  require never_loop(owners)
  decreases max(steps, 0)
  claim if steps > 0 and is_reached_in(owners, id, other, steps) {
    depth(owners, other) < depth(owners, id)
  }

  if steps > 1 and id < owners.size and owners[id] is some(owner) {
    owners_are_shallower(owners, owner, other, steps - 1)
  }
}

// Whether `other` is among the owners in a row from `id`.
spec fn passes_through(owners: [Id?], id: Id, other: Id) -> Bool {
  require never_loop(owners)
  decreases depth(owners, id)
  claim if result { depth(owners, other) < depth(owners, id) }

  id < owners.size
    and owners[id] is some(owner)
    and (owner == other or passes_through(owners, owner, other))
}

// People may lose their owners, and newcomers may have one who was there already.
pub proof fn adding_or_dropping_makes_no_loop(was: [Id?], now: [Id?]) {
  require never_loop(was) and now.size >= was.size
  require every id in 0..now.size {
    if now[id] is some(owner) { owner < was.size and (id >= was.size or was[id] == owner) }
  }

  claim never_loop(now)

  ranks = range_list(0, now.size).map(id => if id < was.size { depth(was, id) } else { now.size })
  ranked_owners_never_loop(now, ranks)
}

// `kept` takes the place of `gone`, and takes their owner too if its own would lead back to it.
proof fn merging_makes_no_loop(was: [Id?], now: [Id?], kept: Id, gone: Id) {
  require never_loop(was) and now.size == was.size and kept < gone < was.size

  spec takes_over = passes_through(was, kept, gone)

  require every id in 0..now.size {
    owner = was[if id == kept and takes_over { gone } else { id }]
    now[id] == if owner == gone { some(kept) } else { owner }
  }

  claim never_loop(now)

  ranks = range_list(0, now.size).map(id => if takes_over {
    depth(was, if id == kept { gone } else { id })
  } else if id == gone or passes_through(was, id, gone) {
    depth(was, id) + depth(was, kept) + 1
  } else {
    depth(was, id)
  })

  ranked_owners_never_loop(now, ranks)
}

// Whether each person has a higher rank than their owner.
spec fn are_ranked(owners: [Id?], ranks: [Int]) -> Bool {
  ranks.size == owners.size and every id in 0..owners.size {
    if owners[id] is some(owner) { owner < owners.size and ranks[owner] < ranks[id] }
  }
}

// Any ranking rules out a loop, so that's all that a change to the owners has to find.
proof fn ranked_owners_never_loop(owners: [Id?], ranks: [Int]) {
  require are_ranked(owners, ranks)
  claim never_loop(owners)

  prove every id in 0..owners.size {
    count_owners(owners, id, owners.size) == count_owners(owners, id, owners.size - 1)
  } by {
    counting_ends(owners, ranks, id, owners.size - 1)
  }
}

// A description has no more links than there are people of lower rank.
proof fn counting_ends(owners: [Id?], ranks: [Int], id: Id, most: Int) {
  require are_ranked(owners, ranks) and id < owners.size
  require ranks.count(rank => rank < ranks[id]) <= most
  decreases max(most, 0)
  claim count_owners(owners, id, most + 1) == count_owners(owners, id, most)

  if owners[id] is some(owner) { counting_ends(owners, ranks, owner, most - 1) }
}
