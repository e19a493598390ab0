// Joins separate groups without breaking a ban. The swaps of search/links.stet may all be banned,
// so this looks for one that isn't, or else gives a seat away and lets relays restore the shares.
import random { Rng }
import ../core/bans { Bans }
import ../core/groups
import ../core/rules { has_shape }
import ../core/shape { Shape }
import ../core/tally { Layout }
import ../search/seats { Scope, Seat, is_seat }
import ./reasons { is_fair_around }
import ./relay { Mover, Policy }
import ./seating { Seating }
import ./shares
import ./spares { Spare }

// These set how long joining goes on. They're rules of thumb, and not derived: they're enough to
// connect the contests in test/api/joins.tests, and keep test/large.stet's hopeless one to seconds.
// Changing one changes some designs.
const least_tries = 4           // Even a huge design gets these, at any effort.
const most_free_tries = 32      // A small one gets up to this many with no effort,
const free_seats = 1_000_000    // so long as they look at no more than this many seats in all.
const seats_per_effort = 5_000  // Each unit of effort pays for looking at this many more.
const effort_per_try = 50       // This much effort adds a try, however large the design.

// A try's cost is counted in seats, by these estimates.
const setup_cost = 500
const bans_per_seat = 32

pub data Joined { layout: Layout, groups: List<List<Size>> }

// Tries to leave no more groups than the goal. It goes on from any try that adds no group, since it
// can take many to bring a spare seat where it's needed. But it only keeps those that led to fewer.
// Only the seats in the policy's scope change hands.
pub fn join_around_bans(
  shape: Shape,
  take layout: Layout,
  bans: Bans,
  goal: Int,
  effort: u32,
  edit rng: Rng,
  policy: Policy = Policy {},
) -> Joined {
  proved require is_fair_around(bans, shape, layout), bans.are_within(shape)
  claim is_fair_around(bans, shape, result.layout)
  claim never panics
  claim terminates

  scope = policy.scope
  tries = patience(shape, bans, effort)
  var best = Joined.of(shape, layout), latest: Layout? = none, failures = 0
  while best.groups.size > goal and failures < tries {
    decreases (best.groups.size, tries - failures)

    // Every other try takes the surest step, and the rest keep it from going round in circles.
    is_bold = failures % 2 == 1
    failures += 1
    current = latest else best.layout
    spare = spares.draw(shape, current, bans, scope, may_pass: is_bold, edit rng) else break
    swapped = if is_bold { none } else { swap_away(shape, current, bans, scope, spare, edit rng) }
    changed = (swapped else give_away(shape, current, bans, policy, spare, edit rng)) else continue
    tried = Joined.of(shape, changed)
    if tried.groups.size < best.groups.size {
      (best, latest, failures) = (tried, none, 0)
    } else if tried.groups.size == best.groups.size {
      latest = tried.layout
    }
  }

  best
}

// How many tries in a row may gain nothing. Each takes a few passes over the seats and the bans, so
// a large design gets fewer.
fn patience(shape: Shape, bans: Bans, effort: u32) -> Int {
  free_tries = (free_seats / shape.seat_count()).clamp(least_tries, most_free_tries)
  cost = setup_cost + shape.seat_count() + bans.count() / bans_per_seat
  free_tries + Int(i128(effort) * seats_per_effort / cost) + effort / effort_per_try
}

fn Joined.of(shape: Shape, take layout: Layout) -> Joined {
  proved require has_shape(shape, layout)
  claim result.layout == old layout

  found = groups.find(shape.item_count, layout)
  Joined { layout, groups: found }
}

// Swaps the seat with a taker's. If the taker is of another group, that always joins the two.
fn swap_away(
  shape: Shape,
  layout: Layout,
  bans: Bans,
  scope: Scope,
  spare: Spare,
  edit rng: Rng,
) -> Layout? {
  proved require is_fair_around(bans, shape, layout), spare.is_in(shape, layout, bans)
  claim if result is some(swapped) { is_fair_around(bans, shape, swapped) }
  claim never panics

  giver = layout[spare.seat.panel][spare.seat.place]
  partners = seats_held_by(spare.takers, layout, scope)
    .filter(seat => bans.allows(seat.panel, giver) and not layout[seat.panel].has(giver))
  partner = try rng.choice(partners)
  var swapped = copy layout
  seats.swap_items(edit swapped, spare.seat, partner)
  swapped
}

// Gives the seat to a taker. It's none if no relays can restore the shares after that.
fn give_away(
  shape: Shape,
  layout: Layout,
  bans: Bans,
  policy: Policy,
  spare: Spare,
  edit rng: Rng,
) -> Layout? {
  proved require is_fair_around(bans, shape, layout), spare.is_in(shape, layout, bans)
  claim if result is some(given) { is_fair_around(bans, shape, given) }
  claim never panics

  // A taker needs room for another seat, or one to pass on. Either kind may be very few.
  var mover = Mover(Seating(shape, layout), edit rng)
  with_room =
    rng.choice(spare.takers.filter(item => mover.seating.turns[item] < shape.greatest_share()))
  with_seat = rng.choice(seats_held_by(spare.takers, layout, policy.scope))
    .map(seat => layout[seat.panel][seat.place])
  taker = try (if rng.below(2) == 0 { with_room else with_seat } else { with_seat else with_room })
  mover.give(spare.seat, taker)
  narrower = Policy { ..policy, scope: others_than(spare.seat, policy.scope) }
  shares.even_out_within(edit mover, bans, narrower)
  if shares.are_even(mover.seating) { mover.seating.layout } else { none }
}

// Otherwise the first relay would often just give the seat back.
fn others_than(seat: Seat, scope: Scope) -> Scope {
  if scope is :among(allowed) { :among(allowed.difference(Set.of([seat]))) } else { :all_but(seat) }
}

// The seats in the scope that these items have.
fn seats_held_by(items: [Size], layout: Layout, scope: Scope) -> List<Seat> {
  claim every seat in result {
    is_seat(layout, seat) and items.has(layout[seat.panel][seat.place])
  }

  wanted = Set.of(items)
  var found = List<Seat>()
  for panel, held in layout {
    for place, item in held {
      seat = Seat { panel, place }
      if wanted.has(item) and scope.has(seat) { found.push(seat) }
    }
  }

  found
}
