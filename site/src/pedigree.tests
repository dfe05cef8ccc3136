// Makes a pedigree from pairs of a child and a parent, leaving out those that it refuses.
pub fn pedigree_of(size: Size, births: [(Id, Id)]) -> Pedigree {
  var pedigree = Pedigree()
  for _ in 0..size { pedigree.add_person() }
  for (child, parent) in births {
    pedigree.add_parent(child, parent) catch _ { continue }
  }

  pedigree
}

test "nobody can be their own parent, grandparent or great-grandparent" {
  var pedigree = pedigree_of(3, [(0, 1), (1, 2)])
  expect pedigree.add_parent(2, each(0, 1, 2)) fails Impossible.own_ancestor
}

test "a third parent is refused, but a parent can be given twice" {
  var pedigree = pedigree_of(4, [(0, 1), (0, 2)])
  pedigree.add_parent(0, 2)
  expect pedigree.add_parent(0, 3) fails Impossible.third_parent
  expect pedigree.parents[0] == [1, 2]
}
