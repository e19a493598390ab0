// Says what each refusal of bans means, and proves that it rules out every fair dealing. None of
// this is compiled.
import ../core/bans { Bans }
import ../core/necessity { appearances_add_up, count_left_out, overlap, overlap_of_subset }
import ../core/problem { Problem }
import ../core/rules {
  appearances, has_even_appearances, has_no_repeats, has_shape, is_set_of_items,
}
import ../core/shape { Shape }

pub spec fn is_fair_around(bans: Bans, shape: Shape, layout: [List<Size>]) -> Bool {
  has_shape(shape, layout)
    and has_even_appearances(shape.item_count, layout)
    and bans.hold_in(layout)
}

pub spec fn allowed_items(shape: Shape, bans: Bans, panel: Int) -> Int {
  shape.items().count(item => not bans.forbids(panel, item))
}

pub proof fn unbanned_are_allowed(shape: Shape, bans: Bans, panel: Size) {
  require bans.are_within(shape)
  claim allowed_items(shape, bans, panel) == shape.item_count - bans.of_panel(panel).size

  count_left_out(shape.items(), bans.of_panel(panel), item => not bans.forbids(panel, item))
}

pub spec fn allowed_panels(shape: Shape, bans: Bans, item: Size) -> Int {
  range_list(0, shape.panel_count).count(panel => not bans.forbids(panel, item))
}

// Each panel before this one is allowed enough items to fill it.
pub spec fn panels_have_room(shape: Shape, bans: Bans, end: Size) -> Bool {
  every panel in 0..end { allowed_items(shape, bans, panel) >= shape.panel_size }
}

// Each item before this one is allowed in enough panels for its least share.
pub spec fn items_have_room(shape: Shape, bans: Bans, end: Size) -> Bool {
  every item in 0..end {
    allowed_panels(shape, bans, Size(item)) >= shape.least_share()
  }
}

pub spec fn has_room(shape: Shape, bans: Bans) -> Bool {
  panels_have_room(shape, bans, shape.panel_count)
    and items_have_room(shape, bans, shape.item_count)
}

pub spec fn seat_total(layout: [List<Size>], items: [Size]) -> Int {
  items.sum(item => appearances(layout, item))
}

pub spec fn is_reason(problem: Problem, shape: Shape, bans: Bans) -> Bool {
  match problem {
    :restricted_panel(panel) => panel < shape.panel_count
      and allowed_items(shape, bans, panel) < shape.panel_size
      and panels_have_room(shape, bans, panel)
    :restricted_item(item) => item < shape.item_count
      and allowed_panels(shape, bans, item) < shape.least_share()
      and panels_have_room(shape, bans, shape.panel_count)
      and items_have_room(shape, bans, item)
    :under_shares(items) => is_set_of_items(items, shape.item_count)
      and every layout: List<List<Size>> {
        if has_shape(shape, layout) and bans.hold_in(layout) {
          seat_total(layout, items) < items.size * shape.least_share()
        }
      }
    :over_shares(items) => is_set_of_items(items, shape.item_count)
      and every layout: List<List<Size>> {
        if has_shape(shape, layout) and bans.hold_in(layout) {
          seat_total(layout, items) > items.size * shape.greatest_share()
        }
      }
    else => false
  }
}

// The reason is true, and isn't about shares if a single panel or item has too little room.
pub spec fn is_refusal(problem: Problem, shape: Shape, bans: Bans) -> Bool {
  is_reason(problem, shape, bans)
    and ((problem is :restricted_panel(_) | :restricted_item(_)) or has_room(shape, bans))
}

pub proof fn rules_out_fairness(
  problem: Problem,
  shape: Shape,
  bans: Bans,
  layout: List<List<Size>>,
) {
  require is_reason(problem, shape, bans), has_shape(shape, layout), bans.hold_in(layout)
  claim not has_even_appearances(shape.item_count, layout)

  all = shape.items()
  fair_means_shares(shape, layout)
  match problem {
    :restricted_panel(panel) => overlap_of_subset(all, layout[panel])
    :restricted_item(item) => appears_where_allowed(bans, layout, item)
    :under_shares(items) | :over_shares(items) => if has_even_appearances(
      shape.item_count, layout,
    ) {
      sum_bounds(
        items,
        item => appearances(layout, item),
        shape.least_share(),
        shape.greatest_share(),
      )
    }
    else => {}
  }
}

proof fn appears_where_allowed(bans: Bans, layout: [List<Size>], item: Size) {
  require bans.hold_in(layout)
  decreases layout.size
  claim appearances(layout, item)
    <= range_list(0, layout.size).count(panel => not bans.forbids(panel, item))

  if layout.size > 0 { appears_where_allowed(bans, layout[..layout.size - 1], item) }
}

pub spec fn all_have_at_least(shape: Shape, layout: [List<Size>], limit: Int) -> Bool {
  every item: Size {
    item >= shape.item_count or appearances(layout, item) >= limit
  }
}

pub spec fn all_have_at_most(shape: Shape, layout: [List<Size>], limit: Int) -> Bool {
  every item: Size {
    item >= shape.item_count or appearances(layout, item) <= limit
  }
}

// One item can only be past a share if another is short of it.
pub proof fn shares_balance(shape: Shape, layout: [List<Size>]) {
  require has_shape(shape, layout)
  claim if all_have_at_most(shape, layout, shape.least_share()) {
    all_have_at_least(shape, layout, shape.least_share())
  }

  claim if all_have_at_least(shape, layout, shape.greatest_share()) {
    all_have_at_most(shape, layout, shape.greatest_share())
  }

  all = shape.items()
  (least, greatest) = (shape.least_share(), shape.greatest_share())
  appearances_add_up(all, shape.panel_size, layout)
  prove least * all.size <= shape.panel_size * layout.size <= greatest * all.size
  prove every a in all {
    if all_have_at_most(shape, layout, least) { appearances(layout, a) >= least }
  } by {
    sum_differs_at(
      all,
      a,
      b => appearances(layout, b),
      b => if b == a { least } else { appearances(layout, b) },
    )
  }

  prove every a in all {
    if all_have_at_least(shape, layout, greatest) { appearances(layout, a) <= greatest }
  } by {
    sum_differs_at(
      all,
      a,
      b => appearances(layout, b),
      b => if b == a { greatest } else { appearances(layout, b) },
    )
    sum_bounds(
      all,
      b => if b == a { greatest } else { appearances(layout, b) },
      greatest,
      layout.size,
    )
  }
}

pub proof fn fair_means_shares(shape: Shape, layout: [List<Size>]) {
  require has_shape(shape, layout)
  claim has_even_appearances(shape.item_count, layout)
    == (all_have_at_least(shape, layout, shape.least_share())
      and all_have_at_most(shape, layout, shape.greatest_share()))

  shares_balance(shape, layout)
}

// None of these items can take a seat from any other item.
pub spec fn are_cut_off(items: [Size], layout: [List<Size>], bans: Bans) -> Bool {
  every panel, held in layout {
    (every item in held { items.has(item) })
      or every item in items { held.has(item) or bans.forbids(panel, item) }
  }
}

// Items that are cut off have all the seats that they ever could, and the rest have the fewest.
pub proof fn cut_is_tight(
  shape: Shape,
  bans: Bans,
  items: [Size],
  rest: [Size],
  layout: [List<Size>],
  other: [List<Size>],
) {
  require has_shape(shape, layout), has_shape(shape, other), bans.hold_in(other)
  require are_cut_off(items, layout, bans), has_no_repeats(items), has_no_repeats(rest)
  require every item: Size {
    rest.has(item) == (item < shape.item_count and not items.has(item))
  }

  claim seat_total(other, items) <= seat_total(layout, items)
  claim seat_total(other, rest) >= seat_total(layout, rest)

  prove every item: Size { item >= shape.item_count or (items + rest).has(item) }
  prove every at in 0..layout.size { overlap(items, other[at]) <= overlap(items, layout[at]) } by {
    if every item in layout[at] { items.has(item) } {
      // They fill this panel, and can do no more than fill the other.
      overlap_of_subset(items, layout[at])
      overlap_of_subset(items + rest, other[at])
    } else {
      sum_le(items, item => Int(other[at].has(item)), item => Int(layout[at].has(item)))
    }
  }

  overlaps_bound_seats(items, layout, other)
  appearances_add_up(items + rest, shape.panel_size, layout)
  appearances_add_up(items + rest, shape.panel_size, other)
}

proof fn overlaps_bound_seats(items: [Size], layout: [List<Size>], other: [List<Size>]) {
  require layout.size == other.size
  require every at in 0..layout.size { overlap(items, other[at]) <= overlap(items, layout[at]) }
  claim seat_total(other, items) <= seat_total(layout, items)

  count_seats_by_panel(items, layout)

  // With both counted by panel, the sums compare term by term.
  count_seats_by_panel(items, other)
}

proof fn count_seats_by_panel(items: [Size], layout: [List<Size>]) {
  claim seat_total(layout, items) == layout.sum(panel => overlap(items, panel))
}
