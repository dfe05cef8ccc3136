// Finds the people whom a word could mean, among those who have been mentioned.
import ./ancestry { Id }
import ./family { Family }
import ./links { fitting_parents }
import ./names
import ./origins { Origin }
import ./words { Sex, Step, Word, routes }

// Those at the end of any of the ways, in the order that they came up. `trail` has the people
// passed so far, and the ways go on from the last of them.
pub fn people(family: Family, trail: [Id], ways: [List<Step>], sex: Sex) -> List<Id> {
  claim every id in result {
    family.has(id) and family.is_mentioned(id) and family.people[id].sex.fits(sex)
  }

  from = trail[trail.size - 1]
  reached = ways.flat_map(route => ends(family, trail, route))
  family.everyone().filter(id => {
    person = family.people[id]
    id != from and reached.has(id) and not person.is_implied and person.sex.fits(sex)
  })
}

// The one among those who fit whom `from`'s word reaches without a question.
pub fn obvious(family: Family, from: Id, word: Word, fits: [Id]) -> Id? {
  claim if result is some(person) { is_beyond_doubt(family, from, word, fits, person) }

  if not word.name.is_empty() {
    [named] =
      fits.filter(id => names.answers_to(family.people[id].name, word.name)) else return none
    return named
  }

  if word.kin != :parent or word.sex == :unstated { return none }
  [only] = fitting_parents(family, from, word.sex) else return none
  if fits.has(only) and family.people[only].sex == word.sex { only } else { none }
}

// They fit, and either nobody else who fits has the word's name, or it's a plain "mother" or
// "father" and every other parent is drawn with the other sex.
pub spec fn is_beyond_doubt(family: Family, from: Id, word: Word, fits: [Id], person: Id) -> Bool {
  if not fits.has(person) { return false }
  if word.name != "" {
    return every id in fits {
      names.answers_to(family.people[id].name, word.name) == (id == person)
    }
  }

  word.kin == :parent and family.parents(from).has(person) and every id in family.parents(from) {
    family.people[id].sex != :unstated and (family.people[id].sex == word.sex) == (id == person)
  }
}

// Those among them whom the word's name doesn't rule out.
pub fn offered(family: Family, word: Word, fits: [Id]) -> List<Id> {
  fits.filter(id => {
    card = family.people[id].name
    word.name.is_empty() or card.is_empty() or names.answers_to(card, word.name)
  })
}

// Whether the origin's word can mean that person, whatever their sex.
pub fn leads_to(family: Family, origin: Origin, person: Id) -> Bool {
  routes(origin.kin).any(route => ends(family, [origin.of], route).has(person))
}

fn ends(family: Family, trail: [Id], route: [Step]) -> List<Id> {
  var trails: List<List<Id>> = [trail]
  for step in route {
    trails = trails.flat_map(way => one_step_on(family, way, step).map(next => way + [next]))
  }

  trails.map(way => way[way.size - 1])
}

fn one_step_on(family: Family, trail: [Id], step: Step) -> List<Id> {
  from = trail[trail.size - 1]
  match step {
    :parent => family.parents(from)
    :child => family.children(from)
    :spouse => family.spouses(from)
    :sibling => siblings(family, from)
    :half_sibling => siblings(family, from).filter(id => family.shared_parents(from, id).size == 1)
    :other_spouse =>
      family.spouses(from).filter(id => not family.parents(trail[trail.size - 2]).has(id))
    :other_child =>
      family.children(from).filter(id => not family.parents(id).has(trail[trail.size - 2]))
  }
}

fn siblings(family: Family, person: Id) -> List<Id> {
  family.everyone().filter(id => id != person and not family.shared_parents(person, id).is_empty())
}
