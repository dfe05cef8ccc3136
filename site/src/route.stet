// The way from one person to another, in as few terms as will cover it. Most take just one, but
// English has no word for a sister-in-law's mother.
import ./ancestry { Id }
import ./family { Family }
import ./kinship { Kinship }

pub data Leg { to: Id, kinship: Kinship }

pub fn between(family: Family, from: Id, to: Id) -> List<Leg> {
  path = shortest_path(family, from, to)
  var legs = List<Leg>()
  var at = 0
  while at + 1 < path.size {
    (leg, length) = longest_leg(family, path[at..])
    legs.push(leg)
    at += length
  }

  legs
}

pub fn text(family: Family, legs: [Leg]) -> Text {
  legs.map(leg => leg.kinship.term.text(family.people[leg.to].sex)).join("’s ")
}

fn longest_leg(family: Family, path: [Id]) -> (Leg, Int) {
  for length in reverse 1..path.size {
    to = path[length]
    if kinship.between(family, path[0], to).first() is some(found) {
      return (Leg { to, kinship: found }, length)
    }
  }

  panic("a parent, a child or a spouse always has a term")
}

// The people on the way, including both ends. Everyone in a family is linked to everyone else.
fn shortest_path(family: Family, from: Id, to: Id) -> List<Id> {
  var paths = Deque<List<Id>>()
  var seen = Set.of([from])
  paths.push_back([from])
  while paths.pop_front() is some(path) {
    last = path[path.size - 1]
    if last == to { return path }
    for next in family.parents(last) + family.children(last) + family.spouses(last) {
      if seen.has(next) { continue }
      seen.add(next)
      paths.push_back(path + [next])
    }
  }

  panic("each person is added with a link to an earlier one")
}
