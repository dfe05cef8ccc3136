// Whose relative each person is described as. This file keeps the rule that it's never their own.
// Throughout, `owners[id]` is that relative, as Rosa is for "Rosa's son".
import ./ancestry { Id }

// How many owners there are in a row from `id`, counting no more than `most`.
spec fn count_owners(owners: [Id?], id: Id, most: Int) -> Int {
  decreases max(most, 0)
  claim 0 <= result <= max(most, 0)

  if most <= 0 or id >= owners.size { return 0 }
  owner = owners[id] else return 0
  1 + count_owners(owners, owner, most - 1)
}

// How many links a person's description has. It ends even if a damaged save has a loop.
fn depth(owners: [Id?], id: Id) -> Int {
  claim result == count_owners(owners, id, owners.size)

  var at = id
  for links in 0..owners.size {
    some(some(owner)) = owners.get(at) else return links
    at = owner
  }

  owners.size
}

// Everyone's description is longer than their owner's, so none can come back round.
pub fn never_loop(owners: [Id?]) -> Bool {
  every id in 0..owners.size {
    match owners[id] {
      some(owner) => owner < owners.size and depth(owners, owner) < depth(owners, id)
      none => true
    }
  }
}

// Whether following exactly `steps` owners from `id` leads to `other`.
spec fn leads_to(owners: [Id?], id: Id, other: Id, steps: Int) -> Bool {
  decreases max(steps, 0)

  if steps <= 0 { return id == other }
  id < owners.size and owners[id] is some(owner) and leads_to(owners, owner, other, steps - 1)
}

pub proof fn nobody_is_their_own_relative(owners: [Id?], id: Id, steps: Int) {
  require never_loop(owners)
  claim if steps > 0 { not leads_to(owners, id, id, steps) }

  owners_are_shallower(owners, id, id, steps)
}

proof fn owners_are_shallower(owners: [Id?], id: Id, other: Id, steps: Int) {
  require never_loop(owners)
  decreases max(steps, 0)
  claim if steps > 0 and leads_to(owners, id, other, steps) {
    depth(owners, other) < depth(owners, id)
  }

  if steps > 1 and id < owners.size and owners[id] is some(owner) {
    owners_are_shallower(owners, owner, other, steps - 1)
  }
}

// Whether `other` is among the owners in a row from `id`.
pub spec fn passes_through(owners: [Id?], id: Id, other: Id) -> Bool {
  require never_loop(owners)
  decreases depth(owners, id)
  claim if result { depth(owners, other) < depth(owners, id) }

  id < owners.size
    and owners[id] is some(owner)
    and (owner == other or passes_through(owners, owner, other))
}

// People may lose their owners, and newcomers may have one who was there already.
pub proof fn adding_or_dropping_makes_no_loop(was: [Id?], now: [Id?]) {
  require never_loop(was) and now.size >= was.size
  require every id in 0..now.size {
    if now[id] is some(owner) { owner < was.size and (id >= was.size or was[id] == owner) }
  }

  claim never_loop(now)

  ranks = range_list(0, now.size).map(id => if id < was.size { depth(was, id) } else { now.size })
  ranked_owners_never_loop(now, ranks)
}

// `kept` takes the place of `gone`, and takes their owner too if its own would lead back to it.
pub proof fn merging_makes_no_loop(was: [Id?], now: [Id?], kept: Id, gone: Id) {
  require never_loop(was) and now.size == was.size and kept < gone < was.size

  spec takes_over = passes_through(was, kept, gone)

  require every id in 0..now.size {
    owner = was[if id == kept and takes_over { gone } else { id }]
    now[id] == if owner == gone { some(kept) } else { owner }
  }

  claim never_loop(now)

  ranks = range_list(0, now.size).map(id => if takes_over {
    depth(was, if id == kept { gone } else { id })
  } else if id == gone or passes_through(was, id, gone) {
    depth(was, id) + depth(was, kept) + 1
  } else {
    depth(was, id)
  })

  ranked_owners_never_loop(now, ranks)
}

// Whether each person has a higher rank than their owner.
pub spec fn are_ranked(owners: [Id?], ranks: [Int]) -> Bool {
  ranks.size == owners.size and every id in 0..owners.size {
    if owners[id] is some(owner) { owner < owners.size and ranks[owner] < ranks[id] }
  }
}

// Any ranking rules out a loop, so that's all that a change to the owners has to find.
pub proof fn ranked_owners_never_loop(owners: [Id?], ranks: [Int]) {
  require are_ranked(owners, ranks)
  claim never_loop(owners)

  prove every id in 0..owners.size {
    count_owners(owners, id, owners.size) == count_owners(owners, id, owners.size - 1)
  } by {
    counting_ends(owners, ranks, id, owners.size - 1)
  }
}

// A description has no more links than there are people of lower rank.
proof fn counting_ends(owners: [Id?], ranks: [Int], id: Id, most: Int) {
  require are_ranked(owners, ranks) and id < owners.size
  require ranks.count(rank => rank < ranks[id]) <= most
  decreases max(most, 0)
  claim count_owners(owners, id, most + 1) == count_owners(owners, id, most)

  if owners[id] is some(owner) { counting_ends(owners, ranks, owner, most - 1) }
}
