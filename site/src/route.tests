import ./family { you }
import ./kin_builder { child_of, parent_of, spouse_of }

test "where there's no one term, the longest terms are chained" {
  var family = Family()
  parents = [parent_of(edit family, you, :female), parent_of(edit family, you, :male)]
  brother = child_of(edit family, parents, :male)
  his_wife = spouse_of(edit family, brother, :female)
  her_mother = parent_of(edit family, his_wife, :female)
  her_grandfather = parent_of(edit family, her_mother, :male)

  expect between(family, you, you).is_empty()
  expect text(family, between(family, you, his_wife)) == "sister-in-law"
  expect text(family, between(family, you, her_grandfather)) == "sister-in-law’s grandfather"
  expect text(family, between(family, her_grandfather, you)) == "grandson-in-law’s sibling"
}
