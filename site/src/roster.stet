// The rows of Who's who.
import fields
import ./ancestry { Id }
import ./cousins { nearest_ancestor }
import ./family { Family, you }
import ./generations
import ./route
import ./terms { are_cousins, degree_and_removal }
import ./verdict { terms_both_ways }
import ./wording { capitalized, describe }

// `term` is what the person is to the viewer, and `in_return` is what the viewer is to them.
pub data Row { person: Id, name: Text, term: Text, in_return: Text }
pub Row is fields.Fields

pub fn of(family: Family, viewer: Id) -> List<Row> {
  claim result.map(row => row.person) == listed(family, viewer)
  claim every row in result { has_their_terms(family, viewer, row) }

  listed(family, viewer).map(person => row_for(family, viewer, person))
}

// They're the terms that the cards get, and cousins have one degree and removal both ways.
spec fn has_their_terms(family: Family, viewer: Id, row: Row) -> Bool {
  nearest = nearest_ancestor(family.pedigree.parents, viewer, row.person)?.span
  row.term == route.term(family, viewer, row.person)
    and row.in_return == route.term(family, row.person, viewer)
    and if nearest is some(span)
        and are_cousins(span)
        and not family.are_married(viewer, row.person) {
          row.term.ends_with(degree_and_removal(span))
            and row.in_return.ends_with(degree_and_removal(span))
        }
}

fn listed(family: Family, viewer: Id) -> List<Id> {
  claim every id: Id {
    result.has(id) == (family.has(id) and family.is_mentioned(id) and id != viewer)
  }

  claim every later in 0..result.size {
    every earlier in 0..later { result[earlier] != result[later] }
  }

  generation = generations.rows(family)
  family.everyone()
    .filter(id => id != viewer and not family.people[id].is_implied)
    .sorted_by(id => generation[id])
}

fn row_for(family: Family, viewer: Id, person: Id) -> Row {
  claim result.person == person and has_their_terms(family, viewer, result)

  (term, in_return) = terms_both_ways(family, viewer, person)
  is_named = person != you and not family.people[person].name.is_empty()
  name = describe(family, person)
  Row { person, name: if is_named { name } else { capitalized(name) }, term, in_return }
}
