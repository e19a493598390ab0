// Chooses the method for the plain design, which is the one that's dealt without conflicts.
import random
import ../core/evenness { least_squared_counts, squared_counts }
import ../core/method { Method }
import ../core/rules { has_even_appearances, has_shape }
import ../core/shape { Shape }
import ../core/shuffling
import ../core/tally { Layout }
import ../exact/catalog
import ../exact/nearby
import ../search/greedy
import ../search/links
import ../search/swaps
import ../search/tree

// Takes an exact design if one fits, or else one that nearly fits, and only then searches.
pub fn arrange(shape: Shape, seed: Int, effort: u32) -> (Method, Layout) {
  claim has_shape(shape, result.1) and has_even_appearances(shape.item_count, result.1)

  var rng = random.new(seed)
  if catalog.build(shape, edit rng) is some(exact) { return exact }
  if nearby.less_one_panel(shape, edit rng) is some(cut) { return cut }
  var (method, layout) =
    nearby.largest_below(shape, edit rng) else return arrange_few(shape, seed, effort)

  // The exact design treats all pairs alike, so the whole is just as even as the panels left over.
  rest = Shape { ..shape, panel_count: shape.panel_count - layout.size }
  (_, extra) = arrange_few(rest, seed, effort)
  could_be_beaten = squared_counts(rest, extra) > least_squared_counts(rest)
  layout.append(extra)
  if could_be_beaten {
    searched = search(shape, seed, effort)
    if squared_counts(shape, searched) < squared_counts(shape, layout) {
      return (:search, searched)
    }
  }

  (:added_to(method), layout)
}

// Deals fewer panels than any exact design has.
fn arrange_few(shape: Shape, seed: Int, effort: u32) -> (Method, Layout) {
  claim has_shape(shape, result.1) and has_even_appearances(shape.item_count, result.1)

  var rng = random.new(seed)
  if nearby.part_of_plane(shape, edit rng) is some(lines) {
    return (:cut_down(:affine_plane), lines)
  }

  if tree.fits(shape) {
    return (:search, shuffling.shuffled(shape, tree.build(shape), edit rng))
  }

  (:search, search(shape, seed, effort))
}

// It starts from the seed, so that its panels don't depend on what was tried before it.
pub fn search(shape: Shape, seed: Int, effort: u32) -> Layout {
  claim has_shape(shape, result) and has_even_appearances(shape.item_count, result)

  var rng = random.new(seed)
  var layout = swaps.improve(shape, greedy.build(shape, edit rng), effort, edit rng)
  links.join_by_swaps(shape, edit layout)
  layout
}
