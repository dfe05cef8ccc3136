// Everything in the drawing of a family, worked out so that its view has only to list it.
import ./ancestry { Id, is_above }
import ./blood { Birth }
import ./cousins { nearest_ancestor }
import ./family { Fact, Family, you }
import ./interview { Interview }
import ./layout { Point, card_height, card_width }
import ./route { Leg }
import ./wording { describe }
import ./words { Sex }

pub data Card {
  key id: Id,
  center: Point,
  name: Text,
  term: Text,
  sex: Sex,
  is_end: Bool,
  is_on_route: Bool,
  is_shared_ancestor: Bool,
}

// A line from a parent to a child. It meets the other parent's line at the knot.
pub data Branch { birth: Birth, top: Point, knot: Point, bottom: Point, is_on_route: Bool }

// A line between spouses, which bows up by `arch` to clear anyone who sits between them.
pub data Marriage { fact: Fact, left: Point, right: Point, arch: Int, is_on_route: Bool }

pub data Drawing {
  width: Int,
  height: Int,
  cards: List<Card>,
  branches: List<Branch>,
  marriages: List<Marriage>,
  is_by_blood: Bool,
}

// Gives everyone the term that `viewer` would use, and marks the route to the end of the chain.
pub fn of(interview: Interview, viewer: Id) -> Drawing {
  spec parents = interview.family.pedigree.parents
  spec nearest = nearest_ancestor(parents, viewer, interview.current())?.span
  claim result.cards.map(card => card.id) == interview.family.everyone()
  claim result.is_by_blood == (nearest is not none)

  // The gold cards are those who are as far above each of the two as their nearest shared ancestor
  // is. A direct line has none.
  claim if nearest is some(span) {
    every card in result.cards {
      card.is_shared_ancestor
        == (span.up > 0
          and span.down > 0
          and is_above(parents, card.id, viewer, span.up)
          and is_above(parents, card.id, interview.current(), span.down))
    }
  }

  (family, target) = (interview.family, interview.current())
  placed = layout.of(family)
  legs = route.between(family, viewer, target)
  births = legs.flat_map(leg => leg.kinship.stretches.flat_map(stretch => stretch.blood.births))
  weddings = legs.flat_map(leg => leg.kinship.marriages)
  ancestors = shared_ancestors(family, viewer, target, legs)
  on_route = births.flat_map(birth => [birth.child, birth.parent])
    + weddings.flat_map(fact => [fact.one, fact.other])

  cards = family.everyone().map(id => Card {
    id,
    center: placed.centers[id],
    name: if id == you { "You" } else { family.people[id].name },
    term: term_for(interview, viewer, id),
    sex: family.people[id].sex,
    is_end: id == viewer or id == target,
    is_on_route: on_route.has(id),
    is_shared_ancestor: ancestors.has(id),
  })

  Drawing {
    width: placed.width,
    height: placed.height,
    cards,
    is_by_blood: blood.between(family.pedigree.parents, viewer, target) is not none,
    branches: branches(family, placed.centers, births),
    marriages: family.marriages().map(fact => marriage(fact, placed.centers, weddings.has(fact))),
  }
}

fn term_for(interview: Interview, viewer: Id, id: Id) -> Text {
  family = interview.family
  if id == viewer {
    return if id == you { "" } else { "seen from here" }
  }

  // Until the doubts about a newcomer are settled, any term for them would be a guess.
  if id == interview.current() and interview.question() is some(:doubt(_)) {
    return describe(family, id)
  }

  route.term(family, viewer, id)
}

// Those that the two people share, or if they share none, those at which the route turns downward.
fn shared_ancestors(family: Family, viewer: Id, target: Id, legs: [Leg]) -> List<Id> {
  if blood.between(family.pedigree.parents, viewer, target) is some(found) {
    return if found.span.is_direct() { [] } else { found.ancestors }
  }

  legs
    .flat_map(leg => leg.kinship.stretches)
    .filter(stretch => not stretch.blood.span.is_direct())
    .flat_map(stretch => stretch.blood.ancestors)
}

// Those on the route come last, so that they're drawn over the lines that they share a stem with.
fn branches(family: Family, centers: [Point], on_route: [Birth]) -> List<Branch> {
  var found = List<Branch>()
  for child in family.everyone() {
    above = family.parents(child).map(parent => centers[parent])
    lowest = above.map(center => center.y).max() else continue
    stem = if above.size == 1 { 8 } else { 34 }
    knot = Point {
      x: above.sum(center => center.x) / above.size,
      y: lowest + card_height / 2 + stem,
    }

    for parent in family.parents(child) {
      birth = Birth { child, parent }
      top = shifted(centers[parent], 0, card_height / 2)
      bottom = shifted(centers[child], 0, -card_height / 2)
      found.push(Branch { birth, top, knot, bottom, is_on_route: on_route.has(birth) })
    }
  }

  found.sorted_by(branch => branch.is_on_route)
}

fn marriage(fact: Fact, centers: [Point], is_on_route: Bool) -> Marriage {
  ends = [centers[fact.one], centers[fact.other]].sorted_by(center => center.x)
  Marriage {
    fact,
    left: shifted(ends[0], card_width / 2, 0),
    right: shifted(ends[1], -card_width / 2, 0),
    arch: if ends[1].x - ends[0].x < 2 * card_width { 0 } else { card_height - 8 },
    is_on_route,
  }
}

fn shifted(point: Point, right: Int, down: Int) -> Point {
  Point { x: point.x + right, y: point.y + down }
}

pub fn Branch.path(self) -> Text {
  "M {@top.x} {@top.y} {curve(@top, @knot)} {curve(@knot, @bottom)}"
}

fn curve(from: Point, to: Point) -> Text {
  middle = (from.y + to.y) / 2
  "C {from.x} {middle + 12} {to.x} {middle - 12} {to.x} {to.y}"
}

// A curve rises three quarters of the way to its control points.
pub fn Marriage.path(self) -> Text {
  lift = @arch * 4 / 3
  "M {@left.x} {@left.y} C {@left.x} {@left.y - lift} {@right.x} {@right.y - lift} {@right.x} {@right.y}"
}

pub fn Marriage.middle(self) -> Point {
  Point { x: (@left.x + @right.x) / 2, y: (@left.y + @right.y) / 2 - @arch }
}
