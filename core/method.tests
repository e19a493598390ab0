test "each method is printed by its own name" {
  expect "{Method.all_combinations}" == "every possible panel"
  expect "{Method.triple_system}" == "a triple system"
  expect "{Method.projective_plane}" == "a projective plane"
  expect "{Method.complement(:affine_plane)}" == "the complement of an affine plane"
  expect "{Method.cut_down(:affine_plane)}" == "an affine plane, cut down"
  expect "{Method.added_to(:complement(:triple_system))}"
    == "the complement of a triple system, added to"
  expect "{Method.search}" == "a search"
  expect "{Method.adjusted(:search)}" == "a search, adjusted for conflicts"
}
