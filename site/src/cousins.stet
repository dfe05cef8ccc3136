// The nearest ancestor that two people share, and the degree and removal that follow from it.
import ./ancestry { Id, generations_above, is_above }

// The way from one person to another: so many generations up to an ancestor, and so many down.
pub data Span { up: Size, down: Size }

pub fn Span.reversed(self) -> Span { Span { up: @down, down: @up } }

// Whether one of the two descends from the other.
pub fn Span.is_direct(self) -> Bool { @up == 0 or @down == 0 }

// What makes one span nearer than another: fewer generations in all, and then on its shorter side.
pub fn Span.distance(self) -> (Int, Int) { (@up + @down, min(@up, @down)) }

pub data Cousins { degree: Int, removal: Int }

// It's none for closer kin: a direct line, siblings, and aunts and nieces of any generation.
pub fn Span.cousins(self) -> Cousins? {
  claim (result is none) == (@up < 2 or @down < 2)

  // One of two nth cousins is n + 1 generations down, and the other is `removal` further.
  claim if result is some(cousins) {
    cousins.degree >= 1
      and cousins.removal >= 0
      and ((@up == cousins.degree + 1 and @down == @up + cousins.removal)
        or (@down == cousins.degree + 1 and @up == @down + cousins.removal))
  }

  degree = min(@up, @down) - 1
  if degree < 1 { return none }
  Cousins { degree, removal: (@up - @down).abs() }
}

pub data Nearest { ancestor: Id, span: Span }

// The shared ancestor at the least distance from the two people. In a direct line that's the elder
// of the two. Among equals it's the lowest id, whichever of them asks.
pub fn nearest_ancestor(parents: [List<Id>], from: Id, to: Id) -> Nearest? {
  claim if result is some(nearest) {
    is_above(parents, nearest.ancestor, from, nearest.span.up)
      and is_above(parents, nearest.ancestor, to, nearest.span.down)
  }

  claim every id in 0..parents.size {
    every up: Int {
      every down: Int {
        if is_above(parents, id, from, up) and is_above(parents, id, to, down) {
          result is some(nearest) and is_as_near(nearest.span, up, down)
        }
      }
    }
  }

  nearest_in(generations_above(parents, from), generations_above(parents, to))
}

// Whether `span` is at least as near as an ancestor who is `up` and `down` generations away.
spec fn is_as_near(span: Span, up: Int, down: Int) -> Bool {
  span.up + span.down < up + down
    or (span.up + span.down == up + down and min(span.up, span.down) <= min(up, down))
}

fn nearest_in(ups: [Size?], downs: [Size?]) -> Nearest? {
  require ups.size == downs.size
  claim is_nearest(result, ups, downs, ups.size)

  var best: Nearest? = none
  for id in 0..ups.size {
    up = ups[id] else continue
    down = downs[id] else continue
    span = Span { up, down }
    if best is some(nearest) and nearest.span.distance() <= span.distance() { continue }
    best = Nearest { ancestor: id, span }
  }

  best
}

// Whether `best` is the nearest shared ancestor among the first `count` people.
spec fn is_nearest(best: Nearest?, ups: [Size?], downs: [Size?], count: Int) -> Bool {
  require 0 <= count <= ups.size and ups.size == downs.size

  nearest = best else return every id in 0..count { ups[id] is none or downs[id] is none }
  nearest.ancestor < count
    and ups[nearest.ancestor] == nearest.span.up
    and downs[nearest.ancestor] == nearest.span.down
    and every id in 0..count {
      if ups[id] is some(up) and downs[id] is some(down) {
        is_as_near(nearest.span, up, down)
          and (nearest.ancestor <= id
            or not is_as_near(Span { up, down }, nearest.span.up, nearest.span.down))
      }
    }
}

// Either person finds the same ancestor, and so the same degree and removal.
pub proof fn both_people_agree(parents: [List<Id>], one: Id, other: Id) {
  spec there = nearest_ancestor(parents, one, other)
  spec back = nearest_ancestor(parents, other, one)
  claim (there is none) == (back is none)
  claim if there is some(mine) and back is some(theirs) {
    mine.ancestor == theirs.ancestor
      and mine.span == theirs.span.reversed()
      and mine.span.cousins() == theirs.span.cousins()
  }
}

// The order in which people were entered only sets their ids, which don't affect degree or removal.
pub proof fn any_order_agrees(was: [List<Id>], now: [List<Id>], ids: [Id], one: Id, other: Id) {
  require is_renumbered(was, now, ids) and one < was.size and other < was.size

  require nearest_ancestor(was, one, other) returns _
  require nearest_ancestor(now, ids[one], ids[other]) returns _

  spec first = nearest_ancestor(was, one, other)
  spec second = nearest_ancestor(now, ids[one], ids[other])
  claim (first is none) == (second is none)
  claim if first is some(mine) and second is some(theirs) {
    mine.span.cousins() == theirs.span.cousins()
  }

  // Each order's nearest ancestor is a shared ancestor in the other, so neither is nearer.
  if first is some(mine) {
    keeps_ancestors(was, now, ids, one, mine.span.up)
    keeps_ancestors(was, now, ids, other, mine.span.down)
    is_no_nearer(now, ids[mine.ancestor], ids[one], ids[other], mine.span)
  }

  if second is some(theirs) {
    prove ids.has(theirs.ancestor)
    ancestor = ids.find(theirs.ancestor) else return
    keeps_ancestors(was, now, ids, one, theirs.span.up)
    keeps_ancestors(was, now, ids, other, theirs.span.down)
    is_no_nearer(was, ancestor, one, other, theirs.span)
  }
}

proof fn is_no_nearer(parents: [List<Id>], ancestor: Id, from: Id, to: Id, span: Span) {
  require is_above(parents, ancestor, from, span.up) and is_above(parents, ancestor, to, span.down)
  claim if nearest_ancestor(parents, from, to) returns found {
    found is some(nearest) and is_as_near(nearest.span, span.up, span.down)
  }
}

// Whether `now` is the same family as `was`, with `ids[id]` in place of each `id`.
spec fn is_renumbered(was: [List<Id>], now: [List<Id>], ids: [Id]) -> Bool {
  was.size == now.size == ids.size
    and (every id in 0..ids.size { ids[id] < ids.size and ids.has(id) })
    and every one in 0..ids.size {
      every other in 0..ids.size {
        (ids[one] == ids[other]) == (one == other)
          and now[ids[one]].has(ids[other]) == was[one].has(other)
      }
    }
}

proof fn keeps_ancestors(was: [List<Id>], now: [List<Id>], ids: [Id], person: Id, steps: Int) {
  require is_renumbered(was, now, ids) and person < was.size
  claim every id in 0..was.size {
    is_above(was, id, person, steps) == is_above(now, ids[id], ids[person], steps)
  }

  if steps > 0 { keeps_ancestors(was, now, ids, person, steps - 1) }
}
