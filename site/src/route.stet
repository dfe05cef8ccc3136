// The way from one person to another, in as few terms as will cover it. Most take just one, but
// English has no word for a sister-in-law's mother.
import ./ancestry { Id }
import ./blood
import ./family { Family }
import ./kinship { Kinship }
import ./terms { Term, are_cousins, degree_and_removal }

pub data Leg { to: Id, kinship: Kinship }

pub fn between(family: Family, from: Id, to: Id) -> List<Leg> {
  claim if from != to and goes_by_blood(family, from, to) {
    result is [leg] and is_by_blood(family, from, to, leg)
  }

  claim from == to or blood.between(family.pedigree.parents, from, to) returns _

  path = shortest_path(family, from, to)
  var legs = List<Leg>()
  var at = 0
  while at + 1 < path.size {
    invariant at == 0 or blood.between(family.pedigree.parents, from, to) returns _

    (leg, length) = longest_leg(family, path[at..])
    legs.push(leg)
    at += length
  }

  legs
}

// Blood relatives get their term by blood, unless they're married to each other.
spec fn goes_by_blood(family: Family, from: Id, to: Id) -> Bool {
  blood.between(family.pedigree.parents, from, to) is not none and not family.are_married(from, to)
}

spec fn is_by_blood(family: Family, from: Id, to: Id, leg: Leg) -> Bool {
  leg.to == to
    and blood.between(family.pedigree.parents, from, to) is some(tie)
    and leg.kinship.term == :blood(tie.span, tie.bond)
}

// What `from` calls `to`.
pub fn term(family: Family, from: Id, to: Id) -> Text {
  require to < family.people.size
  claim if from != to
      and not family.are_married(from, to)
      and blood.between(family.pedigree.parents, from, to) is some(tie) {
    result == Term.blood(tie.span, tie.bond).text(family.people[to].sex)
      and if are_cousins(tie.span) { result.ends_with(degree_and_removal(tie.span)) }
  }

  // Without this, a caller couldn't tell that the claim above applies.
  claim from == to or blood.between(family.pedigree.parents, from, to) returns _

  text(family, between(family, from, to))
}

pub fn text(family: Family, legs: [Leg]) -> Text {
  legs.map(leg => leg.kinship.term.text(family.people[leg.to].sex)).join("’s ")
}

fn longest_leg(family: Family, path: [Id]) -> (Leg, Int) {
  require path.size >= 2
  spec last = path.size - 1
  claim if goes_by_blood(family, path[0], path[last]) {
    result.1 == last and is_by_blood(family, path[0], path[last], result.0)
  }

  claim blood.between(family.pedigree.parents, path[0], path[last]) returns _

  for length in reverse 1..path.size {
    to = path[length]
    if kinship.between(family, path[0], to).first() is some(found) {
      return (Leg { to, kinship: found }, length)
    }
  }

  panic("a parent, a child or a spouse always has a term")
}

// The people on the way, including both ends. Everyone in a family is linked to everyone else.
fn shortest_path(family: Family, from: Id, to: Id) -> List<Id> {
  claim result.first() == from and result.last() == to

  var paths = Deque<List<Id>>()
  var seen = Set.of([from])
  paths.push_back([from])
  while paths.pop_front() is some(path) {
    invariant every waiting in paths { waiting.first() == from }

    last = path[path.size - 1]
    if last == to { return path }
    for next in family.parents(last) + family.children(last) + family.spouses(last) {
      if seen.has(next) { continue }
      seen.add(next)
      paths.push_back(path + [next])
    }
  }

  panic("everyone is linked to you, since no removal may cut anyone off")
}
