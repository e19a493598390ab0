// Uses an exact design for a panel count that it doesn't quite fit.
import random { Rng }
import ../core/rules { has_even_appearances, has_shape }
import ../core/shape { Shape, max_count }
import ../core/tally { Layout }
import ./catalog { Method }

// Leaves a panel out of an exact design that has one too many. That takes one from the appearances
// of its items and the counts of its pairs, and from no others.
pub fn less_one_panel(shape: Shape, edit rng: Rng) -> (Method, Layout)? {
  claim if result is some((_, layout)) {
    has_shape(shape, layout) and has_even_appearances(shape.item_count, layout)
  }

  if shape.seat_count() + shape.panel_size > max_count { return none }
  larger = Shape { ..shape, panel_count: shape.panel_count + 1 }
  var (method, layout) = try catalog.build(larger, edit rng)

  // The panels are shuffled, so the seed decides which one goes.
  layout.truncate(shape.panel_count)
  (:cut_down(method), layout)
}
