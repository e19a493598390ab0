// Picks a known perfect design for a shape.
import random { Rng }
import ../core/counting
import ../core/shape { Shape }
import ../core/tally { Layout }
import ./combinations
import ./field { Field }
import ./planes
import ./triples

// How the panels were made. An exact design is repeated if more panels were asked for than it has.
pub type Method =
  | all_combinations
  | triple_system
  | affine_plane
  | projective_plane
  | complement(Method)  // Each panel holds the items that one of that design's leaves out.
  | search              // Built greedily and improved by swaps.

Method is Shown {
  fn text(self) -> Text {
    match self {
      :all_combinations => "every possible panel"
      :triple_system => "a triple system"
      :affine_plane => "an affine plane"
      :projective_plane => "a projective plane"
      :complement(original) => "the complement of {original.text()}"
      :search => "a search"
    }
  }
}

// None only means that no design here fits.
pub fn build(shape: Shape, edit rng: Rng) -> (Method, Layout)? {
  if counting.find_obstacle(shape) is not none { return none }
  (method, base) = try (direct_design(shape) else complement_design(shape))
  (method, shuffled_copies(shape, base, edit rng))
}

// The shape has to meet the counting conditions. Its panel count is then a multiple of the
// result's.
fn direct_design(shape: Shape) -> (Method, Layout)? {
  if combinations.fits(shape) {
    return (:all_combinations, combinations.build(shape.item_count, shape.panel_size))
  }

  size = shape.panel_size
  if size == 3 { return (:triple_system, triples.build(shape.item_count)) }
  if size * size == shape.item_count and Field.of_order(size) is some(field) {
    return (:affine_plane, planes.affine(field))
  }

  if size * (size - 1) + 1 == shape.item_count and Field.of_order(size - 1) is some(field) {
    return (:projective_plane, planes.projective(field))
  }

  none
}

// If a shape meets the counting conditions, so does its complement.
fn complement_design(shape: Shape) -> (Method, Layout)? {
  left_out = shape.item_count - shape.panel_size
  if left_out < 2 or left_out >= shape.panel_size { return none }
  (method, layout) = try direct_design(Shape { ..shape, panel_size: left_out })
  (:complement(method), layout.map(panel => complement(shape, panel)))
}

fn complement(shape: Shape, panel: [Size]) -> List<Size> {
  members = Set.of(panel)
  shape.items().filter(item => not members.has(item))
}

// Each copy gives the items new roles, so that it seldom repeats another's panels. The order is
// shuffled too, since a construction would put the same items first every time.
fn shuffled_copies(shape: Shape, base: Layout, edit rng: Rng) -> Layout {
  var layout = Layout(), items = shape.items()
  for _ in 0..shape.panel_count / base.size {
    rng.shuffle(edit items)
    for roles in base { layout.push(roles.map(role => items[role])) }
  }

  for edit panel in layout { rng.shuffle(edit panel) }
  rng.shuffle(edit layout)
  layout
}
