// Picks a known perfect design for a shape.
import random { Rng }
import ../core/counting
import ../core/method { Method }
import ../core/necessity { appearances_add_up, meets_conditions }
import ../core/rules {
  appearances, are_panels, has_equal_appearances, has_no_repeats, has_shape, is_regular,
}
import ../core/shape { Shape }
import ../core/shuffling { recast, shuffle_seats }
import ../core/tally { Layout }
import ./combinations
import ./field { Field }
import ./planes
import ./triples

part proofs/catalog

// None only means that no design here fits.
pub fn build(shape: Shape, edit rng: Rng) -> (Method, Layout)? {
  claim if result is some((_, layout)) {
    has_shape(shape, layout) and has_equal_appearances(shape.item_count, layout)
  }

  // `Field.of_order` trusts a theorem, which field.tests tries for every order that can be asked
  // for.
  claim never panics except [Field.of_order]

  if counting.find_obstacle(shape) is not none { return none }
  (method, base) = try (direct_design(shape) else complement_design(shape))
  (method, shuffled_copies(shape, base, edit rng))
}

// Every item appears equally often, and a whole number of copies has this shape.
spec fn is_base(shape: Shape, base: [List<Size>]) -> Bool {
  is_regular(shape.item_count, shape.panel_size, appearances(base, Size(0)), base)
    and base.size >= 1
    and shape.panel_count % base.size == 0
}

fn direct_design(shape: Shape) -> (Method, Layout)? {
  proved require meets_conditions(shape.item_count, shape.panel_size, shape.panel_count)
  claim if result is some((_, base)) { is_base(shape, base) }

  if combinations.fits(shape) {
    layout = combinations.build(shape.item_count, shape.panel_size)
    proof combinations_fit(shape, layout)
    return (:all_combinations, layout)
  }

  size = shape.panel_size
  if size == 3 {
    layout = triples.build(shape.item_count)
    proof triple_system_fits(shape, layout)
    return (:triple_system, layout)
  }

  if i128(size) * size == shape.item_count and Field.of_order(size) is some(field) {
    layout = planes.affine(field)
    proof plane_fits(shape, size + 1, layout)
    return (:affine_plane, layout)
  }

  if i128(size) * (size - 1) + 1 == shape.item_count and Field.of_order(size - 1) is some(field) {
    layout = planes.projective(field)
    proof plane_fits(shape, size, layout)
    return (:projective_plane, layout)
  }

  none
}

// If a shape meets the counting conditions, so does its complement.
fn complement_design(shape: Shape) -> (Method, Layout)? {
  proved require meets_conditions(shape.item_count, shape.panel_size, shape.panel_count)
  claim if result is some((_, base)) { is_base(shape, base) }

  left_out = shape.item_count - shape.panel_size
  if left_out < 2 or left_out >= shape.panel_size { return none }
  (method, layout) = try direct_design(Shape { ..shape, panel_size: left_out })
  (:complement(method), complements(shape, layout))
}

fn complements(shape: Shape, originals: Layout) -> Layout {
  proved require are_panels(shape.item_count, shape.item_count - shape.panel_size, originals)
  claim result.size == originals.size and are_panels(shape.item_count, shape.panel_size, result)
  claim every a: Size {
    a >= shape.item_count or appearances(result, a) == originals.size - appearances(originals, a)
  }

  var layout = Layout()
  for panel in originals { layout.push(shape.items_except(panel)) }

  layout
}

// Each copy gives the items new roles, so that it seldom repeats another's panels. The order is
// shuffled too, since a construction would put the same items first every time.
fn shuffled_copies(shape: Shape, base: Layout, edit rng: Rng) -> Layout {
  proved require is_base(shape, base)
  claim has_shape(shape, result) and has_equal_appearances(shape.item_count, result)

  var layout = Layout(), items = shape.items()
  for copies in 0..shape.panel_count / base.size {
    // Each copy gives every item the same number of panels.
    invariant is_regular(
      shape.item_count,
      shape.panel_size,
      copies * appearances(base, Size(0)),
      layout,
    )
    invariant layout.size == copies * base.size
    invariant has_no_repeats(items) and every item in items { item < items.size }

    rng.shuffle(edit items)
    layout.append(recast(shape, base, items))
  }

  shuffle_seats(shape, edit layout, edit rng)
  layout
}
