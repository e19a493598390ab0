// How the panels were made. An exact design is repeated if more panels were asked for than it has.
pub type Method =
  | all_combinations
  | triple_system
  | affine_plane
  | projective_plane
  | complement(Method)        // Each panel holds the items that one of that design's leaves out.
  | cut_down(Method)          // That exact design, with some panels left out.
  | added_to(Method)          // That exact design, and some more panels.
  | search                    // Built with no exact design.
  | adjusted(Method)          // That design, with some items moved to keep the conflicts.
  | after_withdrawal(Method)  // That design, with one or more items withdrawn.

Method is Shown {
  fn text(self) -> Text {
    match self {
      :all_combinations => "every possible panel"
      :triple_system => "a triple system"
      :affine_plane => "an affine plane"
      :projective_plane => "a projective plane"
      :complement(original) => "the complement of {original.text()}"
      :cut_down(original) => "{original.text()}, cut down"
      :added_to(original) => "{original.text()}, added to"
      :search => "a search"
      :adjusted(original) => "{original.text()}, adjusted for conflicts"
      :after_withdrawal(original) => "{original.text()}, after a withdrawal"
    }
  }
}
