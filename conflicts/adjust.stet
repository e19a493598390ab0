// Makes a design keep its bans, by reordering its panels if that's enough, or else by moving items.
import random { Rng }
import ../core/bans { Bans }
import ../core/rules { has_even_appearances, has_shape }
import ../core/shape { Problem, Shape }
import ../core/tally { Layout }
import ../exact/catalog { Method }
import ../search/swaps
import ./joins
import ./order
import ./reasons { has_room, is_fair_around, is_reason }
import ./relay { Rota }
import ./seating { Seating }
import ./shares

pub fn keep_bans(
  shape: Shape,
  bans: Bans,
  take method: Method,
  take plain: Layout,
  seed: Int,
  effort: u32,
) -> (Method, Layout) fails Problem {
  proved require has_shape(shape, plain), has_even_appearances(shape.item_count, plain)
  proved require bans.are_within(shape), has_room(shape, bans)
  claim if succeeds { is_fair_around(bans, shape, result.1) }
  claim if bans.hold_in(old plain) { succeeds and result.1 == old plain }
  claim if succeeds and result.0 is not :adjusted(_) { is_permutation(result.1, old plain) }
  claim if fails problem {
    (problem is :under_shares(_) | :over_shares(_)) and is_reason(problem, shape, bans)
  }

  if bans.are_kept_by(plain) { return (method, plain) }
  var rng = random.stream(seed, 1)
  reordered = order.reordered(shape, plain, bans, edit rng)
  if bans.are_kept_by(reordered) { return (method, reordered) }

  var seating = Seating(shape, reordered), rota = Rota(shape.panel_count, edit rng)
  seating.unseat_banned(bans, edit rng)
  shares.even_out(edit seating, bans, edit rota)
  (:adjusted(method), improve(shape, seating.layout, bans, effort, edit rng))
}

// Few groups matter more than even pair counts. Swaps can split a group, and bans can keep it from
// being joined again, so then they're given up.
fn improve(shape: Shape, take layout: Layout, bans: Bans, effort: u32, edit rng: Rng) -> Layout {
  proved require is_fair_around(bans, shape, layout), bans.are_within(shape)
  claim is_fair_around(bans, shape, result)

  // A panel can merge only as many groups as it has seats.
  fewest = max(1, shape.item_count - (shape.seat_count() - shape.panel_count))
  before = joins.join_groups(shape, layout, bans, fewest, edit rng)
  swapped = swaps.improve(shape, before.layout, effort, edit rng, bans)
  after = joins.join_groups(shape, swapped, bans, before.groups.size, edit rng)
  if after.groups.size <= before.groups.size { after.layout } else { before.layout }
}
