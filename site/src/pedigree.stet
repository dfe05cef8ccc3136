// Who is whose parent. This file keeps the rule that nobody is their own ancestor.
import json { Json }
import ./ancestry { Id, generations_above, is_above }

pub type Impossible = own_ancestor | third_parent | contradiction

pub type Pedigree { pub readonly parents: List<List<Id>>, levels: List<Int> }
  claim @levels.size == @parents.size
  // Every parent has a higher level than their child, so no line of parents can come back round.
  claim every child in 0..@parents.size {
    every parent in @parents[child] { parent < @parents.size and @levels[parent] > @levels[child] }
  }
  claim every child in 0..@parents.size { @parents[child].size <= 2 }
  // A parent who was listed twice would count as both.
  claim every child in 0..@parents.size {
    if @parents[child].size == 2 { @parents[child][0] != @parents[child][1] }
  }

pub Pedigree is Json

pub fn Pedigree.new() -> Pedigree { Pedigree { parents: [], levels: [] } }

pub fn Pedigree.add_person(edit self) {
  claim @parents == old @parents + [[]]

  @parents.push([])
  @levels.push(0)
}

pub fn Pedigree.add_parent(edit self, child: Id, parent: Id) {
  require child < @parents.size and parent < @parents.size
  spec is_loop = any steps: Int { is_above(old @parents, child, parent, steps) }
  spec had = (old @parents)[child]
  spec is_third = had.size == 2 and not had.has(parent)
  claim fails == (is_loop or is_third)
  claim if fails { identical(self, old self) } else { @parents[child].has(parent) }
  claim @parents.size == old @parents.size

  // That's the only parent link that's added, and none is dropped.
  claim every id in 0..@parents.size { id == child or @parents[id] == (old @parents)[id] }
  claim @parents[child] == had or (not had.has(parent) and @parents[child] == had + [parent])

  if @descends_from(parent, child) { fail Impossible.own_ancestor }
  if @parents[child].has(parent) { return }
  if @parents[child].size == 2 { fail Impossible.third_parent }
  @raise(parent, @levels[child] + 1)
  @parents[child].push(parent)
}

// Gives the parents and children of `gone` to `kept`.
pub fn Pedigree.merge(edit self, kept: Id, gone: Id) {
  require kept < @parents.size and gone < @parents.size
  claim @parents.size == old @parents.size
  claim if succeeds { are_handed_over(old @parents, @parents, kept, gone) }

  if @descends_from(kept, gone) or @descends_from(gone, kept) { fail Impossible.own_ancestor }
  inherited = copy @parents[gone]
  for at, parent in inherited {
    invariant every id in 0..@parents.size { id == kept or @parents[id] == (old @parents)[id] }
    invariant every id in 0..@parents.size {
      @parents[kept].has(id) == ((old @parents)[kept].has(id) or inherited[..at].has(id))
    }

    @add_parent(kept, parent)
  }

  @parents[gone].clear()
  spec halfway = @parents
  for child in 0..@parents.size {
    invariant every id in child..@parents.size { @parents[id] == halfway[id] }
    invariant every id in 0..child {
      every parent in 0..@parents.size {
        @parents[id].has(parent)
          == (parent != gone
            and (halfway[id].has(parent) or (parent == kept and halfway[id].has(gone))))
      }
    }

    if not @parents[child].has(gone) { continue }
    @parents[child].retain(parent => parent != gone)
    @add_parent(child, kept)
  }
}

// Whether `now` has just the parent links of `was`, with `kept` in the place of `gone`.
pub spec fn are_handed_over(was: [List<Id>], now: [List<Id>], kept: Id, gone: Id) -> Bool {
  require was.size == now.size and gone < was.size

  every child in 0..now.size {
    every parent in 0..now.size {
      now[child].has(parent)
        == (child != gone
          and parent != gone
          and (was[child].has(parent)
            or (child == kept and was[gone].has(parent))
            or (parent == kept and was[child].has(gone))))
    }
  }
}

// Takes away someone's links to their parents and their children.
pub fn Pedigree.detach(edit self, person: Id) {
  require person < @parents.size
  claim @parents.size == old @parents.size
  claim are_detached(old @parents, @parents, person)

  @parents[person].clear()
  for edit parents in @parents { parents.retain(parent => parent != person) }
}

// Whether `now` has just the parent links of `was` that aren't to or from `person`.
pub spec fn are_detached(was: [List<Id>], now: [List<Id>], person: Id) -> Bool {
  require was.size == now.size

  every child in 0..now.size {
    every parent in 0..now.size {
      now[child].has(parent) == (child != person and parent != person and was[child].has(parent))
    }
  }
}

// A save that was edited by hand could have levels that overflow when they're moved.
pub fn Pedigree.has_room(self) -> Bool { @levels.all(level => Size.of(level) is not none) }

// Everyone, in an order that has each parent before their children.
pub fn Pedigree.eldest_first(self) -> List<Id> {
  List.filled_by(@levels.size, id => Id(id)).sorted_by(id => -@levels[id])
}

// For each person, whether they and `person` have an ancestor in common, counting themselves.
pub fn Pedigree.blood_relatives(self, person: Id) -> List<Bool> {
  var is_related = generations_above(@parents, person).map(steps => steps is not none)
  for id in @eldest_first() {
    if @parents[id].any(parent => is_related[parent]) { is_related[id] = true }
  }

  is_related
}

// Whether `ancestor` is `person`, or is any number of generations above them.
pub fn Pedigree.descends_from(self, person: Id, ancestor: Id) -> Bool {
  require ancestor < @parents.size
  claim result == any steps: Int { is_above(@parents, ancestor, person, steps) }

  generations_above(@parents, person)[ancestor] is not none
}

// Brings someone up to a level, and moves all their ancestors up by as much.
fn Pedigree.raise(edit self, person: Id, level: Int) {
  require person < @parents.size
  claim identical(@parents, old @parents)
  claim @levels[person] == max(level, (old @levels)[person])
  claim every id in 0..@parents.size {
    @levels[id] == (old @levels)[id] or any steps: Int { is_above(@parents, id, person, steps) }
  }

  rise = max(level - @levels[person], 0)
  above = generations_above(@parents, person)
  prove every child in 0..@parents.size {
    every parent in @parents[child] {
      if above[child] is some(steps) {
        is_above(@parents, parent, person, steps + 1) and above[parent] is not none
      }
    }
  }

  @levels = List.filled_by(@levels.size, id => if above[id] is none {
    @levels[id]
  } else {
    @levels[id] + rise
  })
}

pub proof fn nobody_is_their_own_ancestor(pedigree: Pedigree, person: Id, steps: Int) {
  claim if steps > 0 { not is_above(pedigree.parents, person, person, steps) }

  ancestors_are_higher(pedigree, person, steps)
}

proof fn ancestors_are_higher(pedigree: Pedigree, person: Id, steps: Int) {
  claim every id in 0..pedigree.parents.size {
    if steps > 0
        and person < pedigree.parents.size
        and is_above(pedigree.parents, id, person, steps) {
      pedigree.levels[id] > pedigree.levels[person]
    }
  }

  if steps > 1 { ancestors_are_higher(pedigree, person, steps - 1) }
}
