part of relay

spec fn Rota.steps_to(self, at: Int) -> Int {
  if at >= @start { at - @start } else { at + @panels.size - @start }
}

spec fn can_take(item: Size, panel: Size, seating: Seating, bans: Bans) -> Bool {
  panel < seating.layout.size
    and not bans.forbids(panel, item)
    and not seating.layout[panel].has(item)
}

spec fn admits_none(items: [Size], panel: Size, seating: Seating, bans: Bans) -> Bool {
  every item in items { not can_take(item, panel, seating, bans) }
}

// None of these items can take a seat in this panel from any other item.
spec fn is_closed(items: [Size], panel: Size, seating: Seating, bans: Bans) -> Bool {
  admits_none(items, panel, seating, bans)
    or (panel < seating.layout.size and every item in seating.layout[panel] { items.has(item) })
}

// The item can take its seat, from an item of less depth.
spec fn Reach.has_step(self, item: Size, depth: Int, seating: Seating, bans: Bans) -> Bool {
  @seats.get(item) is some(seat)
    and is_seat(seating.layout, seat)
    and can_take(item, seat.panel, seating, bans)
    and seating.layout[seat.panel][seat.place] < @depths.size
    and @depths[seating.layout[seat.panel][seat.place]] is some(nearer)
    and nearer < depth
}

// From each item that's been reached, steps lead back to one that has more seats than the limit.
spec fn Reach.has_relays(self, seating: Seating, limit: Int, bans: Bans) -> Bool {
  @depths.size == seating.turns.size
    and @seats.size == seating.turns.size
    and every item, depth in @depths {
      if depth is some(steps) {
        if steps == 0 { seating.turns[item] > limit } else { @has_step(item, steps, seating, bans) }
      }
    }
}

// The search is under way, and has reached no item that has fewer seats than the limit.
spec fn Reach.is_open(self, seating: Seating, limit: Int) -> Bool {
  @depths.size == seating.turns.size
    and is_set_of_items(@unreached, @depths.size)
    and every item, depth in @depths {
      if depth is some(steps) {
        not @unreached.has(item)
          and seating.turns[item] >= limit
          and steps + @unreached.size <= @depths.size
      } else {
        @unreached.has(item) and seating.turns[item] <= limit
      }
    }
}

spec fn Reach.is_needy(self, item: Size, seating: Seating, limit: Int) -> Bool {
  item < @depths.size
    and item < seating.turns.size
    and @depths[item] is not none
    and seating.turns[item] < limit
}
