test "half-cousins share one grandparent, and only that one's links are on the way" {
  // 3 is the child of 0 and 1, and 4 of 1 and 2. Their children are 5 and 6.
  parents: List<List<Id>> = [[], [], [], [0, 1], [1, 2], [3], [4]]
  found = between(parents, 5, 6) else panic("they're related")
  expect found.span == Span { up: 2, down: 2 } and found.bond == Bond { is_half: true }
  expect found.ancestors == [1]
  expect found.births.map(birth => "{birth.parent}>{birth.child}") == ["1>3", "3>5", "1>4", "4>6"]
}

test "when two sisters marry two brothers, their children share four grandparents" {
  parents: List<List<Id>> = [[], [], [], [], [0, 1], [0, 1], [2, 3], [2, 3], [4, 6], [5, 7]]
  found = between(parents, 8, 9) else panic("they're related")
  expect found.bond == Bond { times: 2 } and found.ancestors == [0, 1, 2, 3]
  expect between(parents, 4, 5)?.bond == Bond {}
  expect between(parents, 8, 0)?.bond == Bond {}
  expect between(parents, 4, 6) is none
}
