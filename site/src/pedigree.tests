// Makes a pedigree from pairs of a child and a parent, leaving out those that it refuses.
pub fn pedigree_of(size: Size, births: [(Id, Id)]) -> Pedigree {
  var pedigree = Pedigree()
  for _ in 0..size { pedigree.add_person() }
  for (child, parent) in births {
    pedigree.add_parent(child, parent) catch _ { continue }
  }

  pedigree
}

test "nobody can be their own parent, grandparent or great-grandparent" {
  var pedigree = pedigree_of(3, [(0, 1), (1, 2)])
  expect pedigree.add_parent(2, each(0, 1, 2)) fails Impossible.own_ancestor
}

test "a third parent is refused, but a parent can be given twice" {
  var pedigree = pedigree_of(4, [(0, 1), (0, 2)])
  pedigree.add_parent(0, 2)
  expect pedigree.add_parent(0, 3) fails Impossible.third_parent
  expect pedigree.parents[0] == [1, 2]
}

type OneOfSix = Int where 0 <= it < 6

fn line_of(parents: [List<Id>], id: Id) -> List<Id> {
  [id] + parents[id].flat_map(parent => line_of(parents, parent))
}

// The claims say what a merge does if it succeeds, so one that always failed would meet them.
test "a merge is refused only for a loop or a third parent" (births: List<(OneOfSix, OneOfSix)>) {
  start = pedigree_of(6, births.map(((child, parent)) => (Id(child), Id(parent))))
  for kept in 0..6 {
    for gone in 0..6 {
      var pedigree = copy start
      if line_of(start.parents, kept).has(gone) or line_of(start.parents, gone).has(kept) {
        expect pedigree.merge(kept, gone) fails Impossible.own_ancestor
      } else if Set.of(start.parents[kept] + start.parents[gone]).size > 2 {
        expect pedigree.merge(kept, gone) fails Impossible.third_parent
      } else {
        expect pedigree.merge(kept, gone) succeeds
      }
    }
  }
}
