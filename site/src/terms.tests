fn by_blood(up: Size, down: Size, bond: Bond = Bond {}) -> Term { :blood(Span { up, down }, bond) }

test "the usual cousin chart" {
  chart = [
    "self, daughter, granddaughter, great-granddaughter",
    "mother, sister, niece, great-niece",
    "grandmother, aunt, first cousin, first cousin once removed",
    "great-grandmother, great-aunt, first cousin once removed, second cousin",
    "great-great-grandmother, great-great-aunt, first cousin twice removed, second cousin once removed",
  ]
  for up, row in chart {
    expect List.filled_by(4, down => by_blood(up, down).text(:female)).join(", ") == row
  }
}

expect by_blood(7, 0).text(:male) == "5×-great-grandfather"
expect by_blood(2, 1).text(:unstated) == "aunt or uncle"
expect by_blood(13, 17).text(:male) == "12th cousin 4 times removed"
expect by_blood(23, 23).text(:male) == "22nd cousin"
expect by_blood(1, 2, bond: Bond { is_half: true }).text(:male) == "half-nephew"
expect by_blood(2, 2, bond: Bond { times: 2 }).text(:male) == "double first cousin"
expect Term.step(Span { up: 1, down: 0 }).reversed().text(:male) == "stepson"
expect Term.step(Span { up: 2, down: 0 }).text(:female) == "step-grandmother"
expect Term.in_law(Span { up: 1, down: 1 }, true).text(:female) == "half-sister-in-law"
expect Term.in_law(Span { up: 2, down: 1 }, false).text(:male) == "uncle by marriage"
expect Term.in_law(Span { up: 2, down: 3 }, false).text(:male) == "first cousin-in-law once removed"

// The claims about cousins share these two with the code, so they can't catch a slip here.
expect List.filled_by(13, at => ordinal(at + 1)).join(" ")
  == "first second third fourth fifth sixth seventh eighth ninth 10th 11th 12th 13th"

expect [21, 23, 101, 111].map(number => ordinal(number)).join(" ") == "21st 23rd 101st 111th"

expect List.filled_by(5, times => removed(times)).join(", ")
  == "not removed, once removed, twice removed, three times removed, 4 times removed"
