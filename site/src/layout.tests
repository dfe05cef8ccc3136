import ./interviewee { finished, tell, told }
import ./wording { describe }

expect spaced([0, 0, 1000]) == [-96, 96, 1000]
expect spaced([300, 0, 0]) == [-92, 100, 292]

test "each side of the family keeps to its own side of the drawing" {
  var interview = told("mother's sister's husband", ["Both parents"])
  tell(edit interview, "father's brother", ["No, someone else", "Both parents", "No, someone else"])
  family = interview.family
  centers = of(family).centers
  row = family.everyone().filter(id => centers[id].y == centers[1].y).sorted_by(id => centers[id].x)
  expect row.map(id => describe(family, id)) == [
    "your father’s brother",
    "your father",
    "your mother",
    "your mother’s sister",
    "your mother’s sister’s husband",
  ]
}

test "cards stay in the picture, never overlap, and are below their parents" (seed: u64) {
  set_time_limit(120s)
  family = finished(seed, 30).family
  layout = of(family)
  for id in family.everyone() {
    Point { x, y } = layout.centers[id]
    expect card_width / 2 <= x <= layout.width - card_width / 2
    expect card_height / 2 <= y <= layout.height - card_height / 2
    expect family.parents(id).all(parent => layout.centers[parent].y + card_height < y)
    for other in family.everyone() {
      there = layout.centers[other]
      expect other == id or (there.x - x).abs() > card_width or (there.y - y).abs() > card_height
    }
  }
}
