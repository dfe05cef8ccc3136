expect Span { up: 2, down: 2 }.cousins() == Cousins { degree: 1, removal: 0 }
expect Span { up: 6, down: 4 }.cousins() == Cousins { degree: 3, removal: 2 }
expect Span { up: 5, down: 1 }.cousins() is none

test "the nearest ancestor wins over one further up, whatever their ids" {
  // 0 is the parent of 1, whose children are 2 and 3. 4 is the child of 3, and 5 is a stranger.
  parents: List<List<Id>> = [[], [0], [1], [1], [3], []]
  expect nearest_ancestor(parents, 4, 2) == Nearest { ancestor: 1, span: Span { up: 2, down: 1 } }
  expect nearest_ancestor(parents, 1, 4) == Nearest { ancestor: 1, span: Span { up: 0, down: 2 } }
  expect nearest_ancestor(parents, 4, 5) is none
}

test "two people who are each the other's uncle settle on the same ancestor" {
  // 0 and 1 each had a child, 4 and 5, with the other's daughter.
  parents: List<List<Id>> = [[], [], [0], [1], [0, 3], [1, 2]]
  expect nearest_ancestor(parents, 4, 5) == Nearest { ancestor: 0, span: Span { up: 1, down: 2 } }
  expect nearest_ancestor(parents, 5, 4) == Nearest { ancestor: 0, span: Span { up: 2, down: 1 } }
}
