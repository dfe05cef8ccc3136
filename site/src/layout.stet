// Where each person's card goes in the drawing.
import ./ancestry { Id }
import ./family { Family }
import ./generations
import ./seating

pub const card_width = 156
pub const card_height = 72
const column_pitch = 192
const row_pitch = 140
const margin = 36

// A small family sits in the middle of this much room, so that its cards aren't blown up to fill
// it.
const least_width = 600
const least_height = 520

pub data Point { x: Int, y: Int }

// `centers` has the middle of each card, by id.
pub data Layout { centers: List<Point>, width: Int, height: Int }

pub fn of(family: Family) -> Layout {
  row_of = generations.rows(family)
  rows = seating.arrange(family, row_of)
  xs = settle(family, rows)
  used = family.everyone().map(id => xs[id])
  (left, right) = (used.min() else 0, used.max() else 0)
  depth = (rows.size - 1) * row_pitch
  width = max(right - left + card_width + 2 * margin, least_width)
  height = max(depth + card_height + 2 * margin, least_height)
  centers = List.filled_by(xs.size, id => Point {
    x: xs[id] - left + (width - (right - left)) / 2,
    y: row_of[id] * row_pitch + (height - depth) / 2,
  })

  Layout { centers, width, height }
}

// Sweeps over the rows, drawing each card toward its parents, children and spouses.
fn settle(family: Family, rows: [List<Id>]) -> List<Int> {
  kin = List.filled_by(
    family.people.size,
    id => family.parents(id) + family.children(id) + family.spouses(id),
  )
  var xs = List.filled(family.people.size, 0)
  for _ in 0..30 { sweep(edit xs, rows, kin) }

  // The last sweep hangs children straight below their parents, where there's room.
  sweep(edit xs, rows, family.pedigree.parents)
  xs
}

fn sweep(edit xs: List<Int>, rows: [List<Id>], anchors: [List<Id>]) {
  for row in rows {
    wishes = row.map(id => if anchors[id].is_empty() {
      xs[id]
    } else {
      anchors[id].sum(other => xs[other]) / anchors[id].size
    })

    for seat, x in spaced(wishes) { xs[row[seat]] = x }
  }
}

// Cards that are pushed up against each other. `pull` adds up where each wants the first to be.
data Run { pull: Int, count: Int }

fn Run.start(self) -> Int { @pull.floor_div(@count) }

// The places nearest to the wishes that keep the cards in order, and a column apart.
fn spaced(wishes: [Int]) -> List<Int> {
  var runs = List<Run>()
  for wish in wishes {
    var run = Run { pull: wish, count: 1 }
    while runs.last() is some(last) and last.start() + last.count * column_pitch > run.start() {
      run = Run {
        pull: last.pull + run.pull - run.count * last.count * column_pitch,
        count: last.count + run.count,
      }

      _ = runs.pop()
    }

    runs.push(run)
  }

  runs.flat_map(run => List.filled_by(run.count, seat => run.start() + seat * column_pitch))
}
