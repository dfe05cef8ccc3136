// How two people are related by descent, and through whom.
import ./ancestry { Id, generations_above, is_above }
import ./cousins { Span, nearest_ancestor }

// Two lines of descent part at a pair of siblings, who may be half-siblings. They part at two
// pairs for double cousins.
pub data Bond { is_half: Bool = false, times: Int = 1 }

pub data Birth { child: Id, parent: Id }

pub data Blood {
  span: Span,
  bond: Bond,
  // The nearest shared ancestor, and any others who are just as far from each of the two.
  ancestors: List<Id>,
  // The links that lead from those ancestors down to the two people.
  births: List<Birth>,
}

pub fn between(parents: [List<Id>], from: Id, to: Id) -> Blood? {
  claim result?.span == nearest_ancestor(parents, from, to)?.span
  claim if result is some(tie) {
    every id in 0..parents.size {
      tie.ancestors.has(id)
        == (is_above(parents, id, from, tie.span.up) and is_above(parents, id, to, tie.span.down))
    }
  }

  span = (try nearest_ancestor(parents, from, to)).span
  at_span(parents, generations_above(parents, from), generations_above(parents, to), span)
}

// The nearest tie, and any others that have as few generations in all.
pub fn shortest(parents: [List<Id>], from: Id, to: Id) -> List<Blood> {
  claim every tie in result { tie.span.up + tie.span.down > 0 or from == to }

  nearest = nearest_ancestor(parents, from, to) else return []
  total = nearest.span.up + nearest.span.down
  (ups, downs) = (generations_above(parents, from), generations_above(parents, to))
  List
    .filled_by(total + 1, up => Span { up, down: total - up })
    .filter(span => generation(ups, span.up).any(id => downs[id] == span.down))
    .map(span => at_span(parents, ups, downs, span))
}

fn at_span(parents: [List<Id>], ups: [Size?], downs: [Size?], span: Span) -> Blood {
  ancestors = generation(ups, span.up).filter(id => downs[id] == span.down)
  mine = descent(parents, ancestors, ups, span.up)
  theirs = descent(parents, ancestors, downs, span.down)
  bond = bond_of(parents, children_in(mine, ancestors), children_in(theirs, ancestors))
  Blood { span, bond, ancestors, births: mine + theirs }
}

fn generation(heights: [Size?], height: Size) -> List<Id> {
  List.filled_by(heights.size, id => Id(id)).filter(id => heights[id] == height)
}

// The links on the shortest ways down from the ancestors to the person whose height is 0.
fn descent(parents: [List<Id>], ancestors: [Id], heights: [Size?], top: Size) -> List<Birth> {
  var births = List<Birth>()
  var elders: List<Id> = ancestors
  for height in reverse 0..top {
    links = generation(heights, height)
      .flat_map(child => parents[child].map(parent => Birth { child, parent }))
      .filter(birth => elders.has(birth.parent))
    elders = links.map(birth => birth.child)
    births.append(links)
  }

  births
}

fn children_in(births: [Birth], ancestors: [Id]) -> Set<Id> {
  Set.of(births.filter(birth => ancestors.has(birth.parent)).map(birth => birth.child))
}

fn bond_of(parents: [List<Id>], mine: Set<Id>, theirs: Set<Id>) -> Bond {
  var full = 0, half = 0
  for one in mine {
    for other in theirs {
      shared = parents[one].count(parent => parents[other].has(parent))
      if shared == 2 { full += 1 } else if shared == 1 { half += 1 }
    }
  }

  if full > 0 { return Bond { times: full } }
  if half > 0 { return Bond { is_half: true, times: half } }
  Bond {}  // A direct line doesn't part at all.
}
