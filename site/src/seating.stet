// The order of the people in each row of the drawing, from left to right.
import ./ancestry { Id }
import ./family { Family }

// People are seated in the order in which they came up, so the drawing changes little as it grows.
// Then each gets a few chances to move to a better seat.
pub fn arrange(family: Family, row_of: [Int]) -> List<List<Id>> {
  everyone = family.everyone()
  couples = family.couples()
  row_count = (everyone.map(id => row_of[id]).max() else 0) + 1
  var rows = List.filled(row_count, List<Id>())
  for id in everyone {
    rows[row_of[id]].push(id)
    reseat(edit rows, row_of[id], [id], family, couples)
  }

  for _ in 0..2 {
    for (one, other) in couples {
      if row_of[one] == row_of[other] {
        reseat(edit rows, row_of[one], [one, other], family, couples)
      }
    }

    for id in everyone { reseat(edit rows, row_of[id], [id], family, couples) }
  }

  rows
}

// Moves a group to wherever in its row is least tangled, if that's better than where it is.
fn reseat(edit rows: List<List<Id>>, row: Int, group: [Id], family: Family, couples: [(Id, Id)]) {
  pairs = pairs_in(rows, row, family, couples)
  others = rows[row].filter(id => not group.has(id))
  var seats = List.filled(family.people.size, 0)
  for people in rows { number_seats(edit seats, people) }

  var least = pairs.tangle(seats)
  for at in reverse 0..=others.size {
    order = others[..at] + group + others[at..]
    number_seats(edit seats, order)
    tangle = pairs.tangle(seats)
    if tangle < least {
      least = tangle
      rows[row] = order
    }
  }
}

fn number_seats(edit seats: List<Int>, row: [Id]) {
  for seat, id in row { seats[id] = seat }
}

// The pairs that one row's order affects. `above` and `below` each pair a parent with a child.
data RowPairs {
  couples: List<(Id, Id)>,
  siblings: List<(Id, Id)>,
  above: List<(Id, Id)>,
  below: List<(Id, Id)>,
}

fn pairs_in(rows: [List<Id>], row: Int, family: Family, couples: [(Id, Id)]) -> RowPairs {
  here = rows[row]
  pairs = here.flat_map(one => here.filter(other => other < one).map(other => (one, other)))
  RowPairs {
    couples: couples.filter(((one, other)) => here.has(one) and here.has(other)),
    siblings: pairs.filter(((one, other)) => not family.shared_parents(one, other).is_empty()),
    above: births(family, rows.get(row - 1) else [], here),
    below: births(family, here, rows.get(row + 1) else []),
  }
}

fn births(family: Family, elders: [Id], children: [Id]) -> List<(Id, Id)> {
  children
    .flat_map(child => family.parents(child).map(parent => (parent, child)))
    .filter(((parent, _)) => elders.has(parent))
}

// Parting a couple is worst, then crossing two lines, and then parting siblings.
fn RowPairs.tangle(self, seats: [Int]) -> Int {
  100 * spread(@couples, seats)
    + 20 * (crossings(@above, seats) + crossings(@below, seats))
    + spread(@siblings, seats)
}

fn spread(pairs: [(Id, Id)], seats: [Int]) -> Int {
  pairs.sum(((one, other)) => (seats[one] - seats[other]).abs())
}

fn crossings(lines: [(Id, Id)], seats: [Int]) -> Int {
  lines.sum(
    ((top, bottom)) => lines.count(
      ((other_top, other_bottom)) => seats[top] < seats[other_top]
        and seats[bottom] > seats[other_bottom]
    )
  )
}
