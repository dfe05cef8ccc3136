import ./kin_builder { child_of, parent_of, spouse_of }

test "a child of two generations goes below the younger parent" {
  var family = Family()
  mother = parent_of(edit family, you, :female)
  wife = spouse_of(edit family, you, :female)
  her_son = child_of(edit family, [wife], :male)
  _ = child_of(edit family, [mother, her_son], :female)
  expect rows(family) == [1, 0, 1, 2, 3]
}
