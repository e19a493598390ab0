part of shares

proof fn cut_off_are_under(seating: Seating, bans: Bans, items: List<Size>) {
  spec least = seating.shape.least_share()

  require is_cut(items, seating, least, bans),
    not all_have_at_least(seating.shape, seating.layout, least)

  require items.size <= Size.max_items()

  claim is_reason(:under_shares(items), seating.shape, bans)

  (shape, layout) = (seating.shape, seating.layout)
  all = shape.items()
  one_tips_the_sum(layout, items, least)
  prove every other: List<List<Size>> {
    if has_shape(shape, other) and bans.hold_in(other) {
      seat_total(other, items) <= seat_total(layout, items)
    }
  } by {
    cut_is_tight(shape, bans, items, all.filter(item => not items.has(item)), layout, other)
  }
}

proof fn rest_are_over(seating: Seating, bans: Bans, items: [Size], rest: List<Size>) {
  spec greatest = seating.shape.greatest_share()

  require is_cut(items, seating, greatest, bans),
    not all_have_at_most(seating.shape, seating.layout, greatest)
  require is_set_of_items(rest, seating.shape.item_count)
  require every item: Size {
    rest.has(item) == (item < seating.shape.item_count and not items.has(item))
  }

  require rest.size <= Size.max_items()

  claim is_reason(:over_shares(rest), seating.shape, bans)

  (shape, layout) = (seating.shape, seating.layout)
  one_tips_the_sum(layout, rest, greatest)
  prove every other: List<List<Size>> {
    if has_shape(shape, other) and bans.hold_in(other) {
      seat_total(other, rest) >= seat_total(layout, rest)
    }
  } by {
    cut_is_tight(shape, bans, items, rest, layout, other)
  }
}

// With no bans, an item that's cut off would be in every panel that an item with more seats is in.
proof fn only_bans_cut_off(seating: Seating, bans: Bans, items: [Size], limit: Int) {
  require is_cut(items, seating, limit, bans)
  require not all_have_at_least(seating.shape, seating.layout, limit)
  require not all_have_at_most(seating.shape, seating.layout, limit)
  claim any panel: Size, item: Size { bans.forbids(panel, item) }
}

proof fn one_tips_the_sum(layout: [List<Size>], items: [Size], share: Int) {
  spec some_have_less = any item in items { appearances(layout, item) < share }
  spec some_have_more = any item in items { appearances(layout, item) > share }

  decreases items.size

  claim some_have_more or seat_total(layout, items) <= items.size * share - Int(some_have_less)
  claim some_have_less or seat_total(layout, items) >= items.size * share + Int(some_have_more)

  if items.size > 0 { one_tips_the_sum(layout, items[..items.size - 1], share) }
}
