// Lets the seed decide who sits where in a design that was built by a rule.
import random { Rng }
import ./naming { is_named, naming_keeps_counts }
import ./rules {
  appearances, are_panels, has_even_appearances, has_no_repeats, has_shape, is_reseating,
}
import ./shape { Shape }
import ./tally { Layout }

// Gives the items new roles, and shuffles the panels and their seats.
pub fn shuffled(shape: Shape, base: Layout, edit rng: Rng) -> Layout {
  proved require has_shape(shape, base), has_even_appearances(shape.item_count, base)
  claim has_shape(shape, result) and has_even_appearances(shape.item_count, result)

  var items = shape.items()
  rng.shuffle(edit items)
  var layout = recast(shape, base, items)
  shuffle_seats(shape, edit layout, edit rng)
  layout
}

// Gives each role in the design to the item that's at its position.
pub fn recast(shape: Shape, base: Layout, items: [Size]) -> Layout {
  proved require are_panels(shape.item_count, shape.panel_size, base),
    items.size == shape.item_count
  proved require has_no_repeats(items), every item in items { item < items.size }
  claim result.size == base.size and are_panels(shape.item_count, shape.panel_size, result)
  claim every item: Size {
    item >= items.size
      or (items.find(item) is some(role) and appearances(result, item) == appearances(base, role))
  }

  layout = base.map(roles => roles.map(role => items[role]))
  proof naming_keeps_counts(base, items, layout)
  proof pigeonhole_in_range(items, item => item, 0, items.size)
  layout
}

pub fn shuffle_seats(shape: Shape, edit layout: Layout, edit rng: Rng) {
  proved require has_shape(shape, layout)
  claim is_reseating(shape, old layout, layout)

  for edit panel in layout {
    invariant is_reseating(shape, old layout, layout)

    spec before = panel
    rng.shuffle(edit panel)
    proof shuffling_keeps_items(before, panel)
  }

  rng.shuffle(edit layout)
}

proof fn shuffling_keeps_items(before: [Size], after: [Size]) {
  require is_permutation(after, before), has_no_repeats(before)
  claim has_no_repeats(after) and every item: Size { after.has(item) == before.has(item) }
}
