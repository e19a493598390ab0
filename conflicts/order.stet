// Reorders a design's panels around its bans, by matching positions with panels that fit them.
// graph's matchings would need a list of the pairs that fit, which is nearly every pair.
import random { Rng }
import ../core/bans { Bans }
import ../core/numbering { numbers_from }
import ../core/rules { are_below, has_shape, is_reseating }
import ../core/shape { Shape }
import ../core/tally { Layout }
import ./pool { Fit, Pool }

const run_length = 64

type Order {
  panel_at: List<Size>,
  position_of: List<Size>,
  needs_sieve: Bool = false,  // Once one round has had too many piles, the next would too.
}

spec fn Order.is_of(self, panel_count: Size) -> Bool {
  is_permutation(@panel_at, range_list(0, panel_count).map(panel => Size(panel)))
    and @panel_at.size == panel_count
    and @position_of.size == panel_count
    and are_below(@panel_at, panel_count)
    and are_below(@position_of, panel_count)
}

// The same panels, in an order where as few as possible break a ban. With `needs_all`, it stops
// once it knows that some panel has to.
pub fn reordered(
  shape: Shape,
  layout: Layout,
  bans: Bans,
  edit rng: Rng,
  needs_all: Bool = false,
) -> Layout {
  proved require has_shape(shape, layout), bans.are_within(shape)
  claim is_permutation(result, layout) and is_reseating(shape, layout, result)
  claim never panics
  claim terminates

  fit = Fit(shape, layout, bans)
  positions = numbers_from(0, layout.size)
  var order = Order { panel_at: positions, position_of: positions }
  var broken = positions.filter(position => order.is_broken(position, fit))
  while not broken.is_empty() {
    invariant order.is_of(layout.size) and are_below(broken, layout.size)
    decreases broken.size

    order.mend(broken, fit, needs_all, edit rng)
    still_broken = broken.filter(position => order.is_broken(position, fit))
    if still_broken.size == broken.size { break }
    broken = still_broken
  }

  proof permutation_map(order.panel_at, positions, panel => layout.get(panel) else [])
  order.panel_at.map(panel => layout[panel])
}

fn Order.is_broken(self, position: Size, fit: Fit) -> Bool {
  not fit.allows(@panel_at[position], position)
}

// Mends at least one of the broken positions, unless no order has fewer. It tries each panel only
// once for all of them, so one round takes about linear time, and usually mends most.
fn Order.mend(edit self, broken: [Size], fit: Fit, needs_all: Bool, edit rng: Rng) {
  proved require @is_of(fit.layout.size), are_below(broken, fit.layout.size)
  claim @is_of(fit.layout.size)
  claim never panics

  fitting = @panel_at.filter(panel => not @is_broken(@position_of[panel], fit))

  // Bans often follow the positions' order, in which one path could use up all panels of a kind.
  // Runs are shuffled whole, since that's several times faster than visiting memory at random.
  var runs = fitting.chunks(run_length).list()
  rng.shuffle(edit runs)
  var settled = Pool(runs.flat_map(run => copy run))
  var loose = Pool(broken.map(position => @panel_at[position]))
  if @needs_sieve {
    settled.sift(fit)
    loose.sift(fit)
  }

  for start in broken {
    invariant @is_of(fit.layout.size)
    invariant settled.is_within(fit.shape) and loose.is_within(fit.shape)

    (path, panel) = @find_path(start, fit, edit settled, edit loose) else {
      // The first search has every panel to choose from, so if it fails, no order mends them all.
      if needs_all and start == broken[0] { return }
      continue
    }

    vacated = @position_of[panel]
    for position in reverse path { @swap(position, vacated) }
  }

  @needs_sieve = settled.has_sieve() or loose.has_sieve()
}

// Finds positions of which each can take the next one's panel, and a loose panel for the last.
fn Order.find_path(
  self,
  start: Size,
  fit: Fit,
  edit settled: Pool,
  edit loose: Pool,
) -> (List<Size>, Size)? {
  spec count = fit.layout.size

  proved require @is_of(count),
    start < count,
    settled.is_within(fit.shape),
    loose.is_within(fit.shape)
  claim settled.is_within(fit.shape) and loose.is_within(fit.shape)
  claim if result is some((positions, panel)) { are_below(positions, count) and panel < count }
  claim never panics
  claim terminates

  var path: List<Size> = [start]
  while path.last() is some(position) {
    decreases (settled.panel_count(), path.size)

    if loose.take_for(position, fit) is some(panel) { return (path, panel) }
    if settled.take_for(position, fit) is some(panel) {
      path.push(@position_of[panel])
    } else {
      _ = path.pop()
    }
  }

  none
}

fn Order.swap(edit self, a: Size, b: Size) {
  proved require @is_of(@panel_at.size), a < @panel_at.size, b < @panel_at.size
  claim @is_of(old @panel_at.size)

  @panel_at.swap(a, b)
  for position in [a, b] { @position_of[@panel_at[position]] = position }
}
