// Finds the term for two people. A tie is one way in which they're related, by blood or through a
// marriage.
import ./ancestry { Id }
import ./blood { Blood }
import ./cousins { Span, nearest_ancestor }
import ./family { Fact, Family }
import ./terms { Term }

// A stretch of the way between two people that's all by blood.
pub data Stretch { from: Id, to: Id, blood: Blood }

// A term, with the stretches and the marriages between them that it rests on.
pub data Kinship { term: Term, stretches: List<Stretch>, marriages: List<Fact> = [] }

// The nearest tie by blood and the nearest by marriage, if English has terms for them. Blood comes
// first, except for a spouse.
pub fn between(family: Family, from: Id, to: Id) -> List<Kinship> {
  spec tie = blood.between(family.pedigree.parents, from, to)
  claim every kinship in result {
    if kinship.term is :blood(span, bond) { tie?.span == span and tie?.bond == bond }
  }

  claim if tie is not none {
    any kinship in result { kinship.term is :blood(_, _) }
  }

  claim if tie is not none and not family.are_married(from, to) {
    result.first()?.term is some(:blood(_, _))
  }

  var found = List<Kinship>()
  if by_blood(family, from, to) is some(kinship) { found.push(kinship) }
  if from != to and by_marriage(family, from, to) is some(kinship) {
    found.insert(if kinship.term == :spouse { 0 } else { found.size }, kinship)
  }

  found
}

pub fn by_blood(family: Family, from: Id, to: Id) -> Kinship? {
  spec nearest = nearest_ancestor(family.pedigree.parents, from, to)
  claim (result is none) == (nearest is none)
  claim if result is some(kinship) { kinship.term is :blood(span, _) and nearest?.span == span }

  only = try stretch(family, from, to)
  Kinship { term: :blood(only.blood.span, only.blood.bond), stretches: [only] }
}

fn stretch(family: Family, from: Id, to: Id) -> Stretch? {
  Stretch { from, to, blood: try blood.between(family.pedigree.parents, from, to) }
}

fn by_marriage(family: Family, from: Id, to: Id) -> Kinship? {
  claim if result is some(kinship) { is_by_marriage(family, from, to, kinship.term) }

  (mine, theirs) = (family.pedigree.blood_relatives(from), family.pedigree.blood_relatives(to))
  var found = List<Kinship>()
  for marriage in family.marriages() {
    invariant every kinship in found { is_by_marriage(family, from, to, kinship.term) }

    // The two ways across are tried in mirrored orders, so that both people choose alike.
    var ways = [(marriage.one, marriage.other), (marriage.other, marriage.one)]
    if from > to { ways.reverse() }
    for (near, far) in ways {
      if not (mine[near] and theirs[far]) { continue }
      found.append(across(family, from, near, far, to))
    }
  }

  if married_to_siblings(family, from, to) is some(kinship) { found.push(kinship) }
  found.min_by(kinship => (kinship.span().distance(), kinship.ancestor() else Int.max_value()))
}

// The generations up and down over the whole way.
fn Kinship.span(self) -> Span {
  Span {
    up: @stretches.sum(part => part.blood.span.up),
    down: @stretches.sum(part => part.blood.span.down),
  }
}

// The first to come up of the ancestors at the top of the way. Co-parents-in-law have none.
fn Kinship.ancestor(self) -> Int? {
  [first, second] = @stretches else return @stretches[0].blood.ancestors.min()
  var top = List<Id>()
  if second.blood.span.up == 0 and @span().down > 0 { top.extend(first.blood.ancestors) }
  if first.blood.span.down == 0 and @span().up > 0 { top.extend(second.blood.ancestors) }
  top.min()
}

spec fn is_by_marriage(family: Family, from: Id, to: Id, term: Term) -> Bool {
  term is not :blood(_, _) and (term != :spouse or family.are_married(from, to))
}

// The ways that go by blood to `near`, across a marriage to `far`, and on by blood. Each of a
// stretch's shortest ties is tried, since the nearest from a stepparent may not be so from `from`.
fn across(family: Family, from: Id, near: Id, far: Id, to: Id) -> List<Kinship> {
  claim every kinship in result {
    kinship.term is not :blood(_, _) and (kinship.term != :spouse or (from == near and far == to))
  }

  var found = List<Kinship>()
  for first in blood.shortest(family.pedigree.parents, from, near) {
    for second in blood.shortest(family.pedigree.parents, far, to) {
      term = joined(first, second) else continue

      // Your father's wife is no stepmother if she's your mother.
      if term != :spouse
          and (family.pedigree.descends_from(from, far)
            or family.pedigree.descends_from(to, near)) {
        return []
      }

      found.push(Kinship {
        term,
        stretches: [
          Stretch { from, to: near, blood: first },
          Stretch { from: far, to, blood: second },
        ],
        marriages: [Fact(:married, near, far)],
      })
    }
  }

  found
}

// The term for two stretches with a marriage between them. It's a step relationship if one of the
// couple stands in for the other as a parent, and is then counted as it would be by blood.
fn joined(first: Blood, second: Blood) -> Term? {
  match (first.span.up, first.span.down, second.span.up, second.span.down) {
    (0, 0, 0, 0) => :spouse
    (up, 0, further, down) if up > 0 => :step(Span { up: up + further, down })
    (up, down, 0, further) if further > 0 => :step(Span { up, down: down + further })
    (0, 0, _, _) => :in_law(second.span, second.bond.is_half)
    (_, _, 0, 0) => :in_law(first.span, first.bond.is_half)
    (0, 1, 1, 0) => :co_parent_in_law
    else => none
  }
}

// The spouses of two siblings are siblings-in-law, which is the one term that spans two marriages.
fn married_to_siblings(family: Family, from: Id, to: Id) -> Kinship? {
  pairs = family.spouses(from)
    .flat_map(mine => family.spouses(to).filter_map(theirs => stretch(family, mine, theirs)))
  siblings = pairs.filter(pair => pair.blood.span == Span { up: 1, down: 1 })
  closest = try siblings.min_by(pair => (pair.blood.bond.is_half, pair.blood.ancestors[0]))
  Kinship {
    term: :in_law(closest.blood.span, closest.blood.bond.is_half),
    stretches: [closest],
    marriages: [Fact(:married, from, closest.from), Fact(:married, closest.to, to)],
  }
}
