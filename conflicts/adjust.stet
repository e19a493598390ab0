// Makes a design keep its bans, and changes it no more than it has to.
import random
import ../core/bans { Bans }
import ../core/shape { Problem, Shape }
import ../core/tally { Layout }
import ../exact/catalog { Method }
import ../search/swaps
import ./order
import ./relay { Rota }
import ./seating { Seating }
import ./shares

pub fn keep_bans(
  shape: Shape,
  bans: Bans,
  take method: Method,
  take plain: Layout,
  seed: Int,
  effort: u32,
) -> (Method, Layout) fails Problem {
  if bans.are_kept_by(plain) { return (method, plain) }
  var rng = random.stream(seed, 1)
  reordered = order.reordered(shape, plain, bans, edit rng)
  if bans.are_kept_by(reordered) { return (method, reordered) }

  var seating = Seating(shape, reordered), rota = Rota(shape.panel_count, edit rng)
  seating.unseat_banned(bans, edit rng)
  shares.even_out(edit seating, bans, edit rota)
  (:adjusted(method), swaps.improve(shape, seating.layout, effort, edit rng, bans))
}
