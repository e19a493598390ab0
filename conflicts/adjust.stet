// Makes a design keep its bans, by reordering its panels if that's enough, or else by moving items.
import random { Rng }
import ../core/bans { Bans }
import ../core/method { Method }
import ../core/problem { Problem }
import ../core/rules { has_even_appearances, has_shape }
import ../core/shape { Shape }
import ../core/tally { Layout }
import ../search/swaps
import ./joins
import ./lots { Lots }
import ./order
import ./reasons { has_room, is_fair_around, is_reason, panels_have_room }
import ./relay { Mover }
import ./seating { Seating }
import ./shares

pub fn keep_bans(
  shape: Shape,
  bans: Bans,
  take method: Method,
  take plain: Layout,
  seed: Int,
  effort: u32,
) -> (Method, Layout) fails Problem {
  proved require has_shape(shape, plain), has_even_appearances(shape.item_count, plain)
  proved require bans.are_within(shape), has_room(shape, bans)
  claim if succeeds { is_fair_around(bans, shape, result.1) }
  claim if bans.hold_in(old plain) { succeeds and result.1 == old plain }
  claim if succeeds and result.0 is not :adjusted(_) { is_permutation(result.1, old plain) }
  claim if fails problem {
    (problem is :under_shares(_) | :over_shares(_)) and is_reason(problem, shape, bans)
  }

  if bans.are_kept_by(plain) { return (method, plain) }
  var rng = random.stream(seed, 1)
  reordered = order.reordered(shape, plain, bans, edit rng, needs_all: true)
  if bans.are_kept_by(reordered) { return (method, reordered) }

  // Moving items decides who gets an extra appearance, so it mustn't see the caller's order.
  lots = Lots(shape, edit rng)
  moved = move_items(shape, lots.hide(plain), lots.hide_bans(bans), effort, edit rng)

  // This moves no seat. If the shares aren't even, it names the items in the caller's numbers.
  var mover = Mover(Seating(shape, lots.restore(moved)), edit rng)
  shares.even_out(edit mover, bans)
  (:adjusted(method), mover.seating.layout)
}

// Keeps the bans, with shares that are as near to even as they allow.
fn move_items(shape: Shape, plain: Layout, bans: Bans, effort: u32, edit rng: Rng) -> Layout {
  proved require has_shape(shape, plain), bans.are_within(shape)
  proved require panels_have_room(shape, bans, shape.panel_count)
  claim has_shape(shape, result) and bans.hold_in(result)

  var seating = Seating(shape, order.reordered(shape, plain, bans, edit rng))
  seating.unseat_banned(bans)
  var mover = Mover(seating, edit rng)
  shares.even_out(edit mover, bans) catch _ { return mover.seating.layout }
  join_and_swap(shape, mover.seating.layout, bans, effort, edit rng)
}

// Few groups matter more than even pair counts. Swaps can split a group, and bans can keep it from
// being joined again, so then they're given up.
fn join_and_swap(
  shape: Shape,
  take layout: Layout,
  bans: Bans,
  effort: u32,
  edit rng: Rng,
) -> Layout {
  proved require is_fair_around(bans, shape, layout), bans.are_within(shape)
  claim is_fair_around(bans, shape, result)

  // A panel can merge only as many groups as it has seats.
  fewest = max(1, shape.item_count - (shape.seat_count() - shape.panel_count))
  before = joins.join_around_bans(shape, layout, bans, fewest, effort, edit rng)
  swapped = swaps.improve(shape, before.layout, effort, edit rng, bans)
  after = joins.join_around_bans(shape, swapped, bans, before.groups.size, effort, edit rng)
  if after.groups.size <= before.groups.size { after.layout } else { before.layout }
}
