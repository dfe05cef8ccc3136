// The rows of Who's who.
import fields
import ./ancestry { Id }
import ./family { Family, you }
import ./generations
import ./verdict { terms_both_ways }
import ./wording { capitalized, describe }

// `term` is what the person is to the viewer, and `in_return` is what the viewer is to them.
pub data Row { person: Id, name: Text, term: Text, in_return: Text }
pub Row is fields.Fields

pub fn of(family: Family, viewer: Id) -> List<Row> {
  listed(family, viewer).map(person => row(family, viewer, person))
}

fn listed(family: Family, viewer: Id) -> List<Id> {
  generation = generations.rows(family)
  family.everyone()
    .filter(id => id != viewer and not family.people[id].is_implied)
    .sorted_by(id => generation[id])
}

fn row(family: Family, viewer: Id, person: Id) -> Row {
  (term, in_return) = terms_both_ways(family, viewer, person)
  is_named = person != you and not family.people[person].name.is_empty()
  name = describe(family, person)
  Row { person, name: if is_named { name } else { capitalized(name) }, term, in_return }
}
