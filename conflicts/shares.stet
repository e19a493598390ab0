// Brings every item to its share of the seats, or finds the items that keep any dealing from it.
import ../core/bans { Bans }
import ../core/problem { Problem }
import ../core/rules { appearances, has_even_appearances, has_shape, is_set_of_items }
import ./reasons {
  all_have_at_least, all_have_at_most, cut_is_tight, fair_means_shares, is_reason, seat_total,
  shares_balance,
}
import ./relay { Mover, Policy, is_cut }
import ./seating { Seating }

part proofs/shares

pub fn even_out(edit mover: Mover, bans: Bans) fails Problem {
  proved require bans.hold_in(mover.seating.layout)
  claim bans.hold_in(mover.seating.layout) and mover.seating.shape == old mover.seating.shape
  claim if succeeds {
    has_even_appearances(mover.seating.shape.item_count, mover.seating.layout)
  }

  claim if fails problem {
    (problem is :under_shares(_) | :over_shares(_))
      and is_reason(problem, mover.seating.shape, bans)
  }

  claim succeeds or any panel: Size, item: Size { bans.forbids(panel, item) }
  claim never panics
  claim terminates

  shape = mover.seating.shape
  var over: List<Size>? = none
  if level(edit mover, shape.greatest_share(), bans, Policy {}) is some(cut_off) {
    rest = shape.items_except(cut_off)
    proof only_bans_cut_off(mover.seating, bans, cut_off, shape.greatest_share())
    proof rest_are_over(mover.seating, bans, cut_off, rest)
    over = rest
  }

  proof shares_balance(shape, mover.seating.layout)

  // One set is often just the rest of the items, and the smaller says more about what to loosen.
  if level(edit mover, shape.least_share(), bans, Policy {}) is some(under) {
    proof only_bans_cut_off(mover.seating, bans, under, shape.least_share())
    proof cut_off_are_under(mover.seating, bans, under)
    if over is some(items) and items.size < under.size { fail :over_shares(items) }
    fail :under_shares(under)
  }

  if over is some(items) { fail :over_shares(items) }
  proof shares_balance(shape, mover.seating.layout)
}

// Brings the items as near to their shares as the policy's relays can.
pub fn even_out_within(edit mover: Mover, bans: Bans, policy: Policy) {
  proved require bans.hold_in(mover.seating.layout)
  claim bans.hold_in(mover.seating.layout) and mover.seating.shape == old mover.seating.shape

  _ = level(edit mover, mover.seating.shape.greatest_share(), bans, policy)
  _ = level(edit mover, mover.seating.shape.least_share(), bans, policy)
}

pub fn are_even(seating: Seating) -> Bool {
  claim result == has_even_appearances(seating.shape.item_count, seating.layout)
  claim never panics

  shape = seating.shape
  proof fair_means_shares(shape, seating.layout)
  seating.turns.all(turns => shape.least_share() <= turns <= shape.greatest_share())
}

// Moves seats for as long as one item has more than the limit and another has fewer. If it gets
// stuck, it returns the items that are cut off.
fn level(edit mover: Mover, limit: Int, bans: Bans, policy: Policy) -> List<Size>? {
  spec shape = old mover.seating.shape

  proved require bans.hold_in(mover.seating.layout)
  claim bans.hold_in(mover.seating.layout) and mover.seating.shape == shape
  claim (result is none)
    == (all_have_at_most(shape, mover.seating.layout, limit)
      or all_have_at_least(shape, mover.seating.layout, limit))
  claim if result is some(items) and policy.allows_any() {
    is_cut(items, mover.seating, limit, bans)
  }

  claim every item, count in mover.seating.turns {
    count <= max(limit, (old mover.seating.turns)[item])
  }

  claim never panics
  claim terminates

  while mover.seating.turns.any(turns => turns > limit)
      and mover.seating.turns.any(turns => turns < limit) {
    decreases relay.surplus(mover.seating.turns, limit)

    if mover.move_seat(limit, bans, policy) is :cut_off(items) { return items }
  }

  none
}
