// A slow, plain account of ties by blood, which shares no code with the page's.
import ./ancestry { Id }
import ./family { Family }
import ./words { Sex }

pub data Expected { up: Int, down: Int, ancestors: List<Id>, is_half: Bool, times: Int }

// Two lines of parents that end at the same ancestor.
data Meeting { ancestor: Id, mine: List<Id>, theirs: List<Id> }

fn lines_from(family: Family, id: Id) -> List<List<Id>> {
  var lines: List<List<Id>> = [[id]]
  for parent in family.parents(id) {
    for line in lines_from(family, parent) { lines.push([id] + line) }
  }

  lines
}

fn meetings(family: Family, one: Id, other: Id) -> List<Meeting> {
  var found = List<Meeting>()
  their_lines = lines_from(family, other)
  for mine in lines_from(family, one) {
    ancestor = mine[mine.size - 1]
    for theirs in their_lines {
      if theirs.last() == ancestor { found.push(Meeting { ancestor, mine, theirs }) }
    }
  }

  found
}

pub fn expected_tie(family: Family, one: Id, other: Id) -> Expected? {
  all = meetings(family, one, other)
  best = try all.min_by(meeting => {
    (mine, theirs) = (meeting.mine.size, meeting.theirs.size)
    (mine + theirs, min(mine, theirs), meeting.ancestor)
  })

  (up, down) = (best.mine.size - 1, best.theirs.size - 1)
  if up == 0 or down == 0 {
    return Expected { up, down, ancestors: [], is_half: false, times: 1 }
  }

  // Just below an ancestor is a pair of siblings. Full siblings meet at two ancestors.
  nearest = all.filter(meeting => meeting.mine.size == up + 1 and meeting.theirs.size == down + 1)
  var pairs = Map<(Id, Id), Set<Id>>()
  for meeting in nearest {
    pair = (meeting.mine[up - 1], meeting.theirs[down - 1])
    pairs.get_or_insert(pair, Set()).add(meeting.ancestor)
  }

  full = pairs.count((_, above) => above.size == 2)
  Expected {
    up,
    down,
    ancestors: family.everyone().filter(id => nearest.any(meeting => meeting.ancestor == id)),
    is_half: full == 0,
    times: if full == 0 { pairs.size } else { full },
  }
}

const degrees: List<Text> = ["first", "second", "third"]

const removals: List<Text> = [
  "not removed",
  "once removed",
  "twice removed",
  "three times removed",
  "4 times removed",
  "5 times removed",
  "6 times removed",
]

const multiples: List<Text> = ["", "double ", "triple ", "quadruple "]

pub fn Expected.term(self, sex: Sex) -> Text {
  multiples[@times - 1] + (if @is_half { "half-" } else { "" }) + @noun(sex)
}

fn Expected.noun(self, sex: Sex) -> Text {
  if @figures() is [_, _, _, removal] {
    cousin = "{degrees[min(@up, @down) - 2]} cousin"
    return if @up == @down { cousin } else { "{cousin} {removal}" }
  }

  nouns: List<Text> = match (min(@up, 2), min(@down, 2)) {
    (1, 0) => ["mother", "father", "parent"]
    (2, 0) => ["grandmother", "grandfather", "grandparent"]
    (0, 1) => ["daughter", "son", "child"]
    (0, 2) => ["granddaughter", "grandson", "grandchild"]
    (1, 1) => ["sister", "brother", "sibling"]
    (2, 1) => ["aunt", "uncle", "aunt or uncle"]
    else => ["niece", "nephew", "niece or nephew"]
  }

  "great-".repeat(max(max(@up, @down) - 2, 0)) + nouns[Int(sex)]
}

// The arithmetic that's shown for cousins, and for nobody else who's related by blood.
pub fn Expected.figures(self) -> List<Text> {
  if @up < 2 or @down < 2 { return [] }
  [
    "{@up} generations",
    "{@down} generations",
    "{degrees[min(@up, @down) - 2]} cousins",
    removals[(@up - @down).abs()],
  ]
}
