// Uses an exact design for a panel count that it doesn't quite fit.
import random { Rng }
import ../core/method { Method }
import ../core/rules { are_panels, has_equal_appearances, has_even_appearances, has_shape }
import ../core/shape { Shape, max_count }
import ../core/shuffling
import ../core/tally { Layout }
import ./catalog
import ./field { Field }
import ./planes

// Leaves a panel out of an exact design that has one too many. That takes one from the appearances
// of its items and the counts of its pairs, and from no others.
pub fn less_one_panel(shape: Shape, edit rng: Rng) -> (Method, Layout)? {
  claim if result is some((_, layout)) {
    has_shape(shape, layout) and has_even_appearances(shape.item_count, layout)
  }

  if shape.seat_count() + shape.panel_size > max_count { return none }
  larger = Shape { ..shape, panel_count: shape.panel_count + 1 }
  var (method, layout) = try catalog.build(larger, edit rng)

  // The panels are shuffled, so the seed decides which one goes.
  layout.truncate(shape.panel_count)
  (:cut_down(method), layout)
}

// The exact design with the most panels that are still fewer than the shape's.
pub fn largest_below(shape: Shape, edit rng: Rng) -> (Method, Layout)? {
  claim if result is some((_, layout)) {
    1 <= layout.size < shape.panel_count
      and are_panels(shape.item_count, shape.panel_size, layout)
      and has_equal_appearances(shape.item_count, layout)
  }

  // Ruling a count out takes a few divisions, which is less than dealing one panel does.
  for count in reverse 1..shape.panel_count {
    if catalog.build(Shape { ..shape, panel_count: count }, edit rng) is some(exact) {
      return exact
    }
  }

  none
}

// Some lines of an affine plane, in which no pair meets twice. The other lines are never built,
// since a plane has far more seats than items.
pub fn part_of_plane(shape: Shape, edit rng: Rng) -> Layout? {
  claim if result is some(layout) {
    has_shape(shape, layout) and has_even_appearances(shape.item_count, layout)
  }

  q = shape.panel_size
  if i128(q) * q != shape.item_count or shape.panel_count > shape.item_count + q { return none }
  field = try Field.of_order(q)
  shuffling.shuffled(shape, planes.first_lines(field, shape.panel_count), edit rng)
}
