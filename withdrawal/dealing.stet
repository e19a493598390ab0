// Withdraws an item from finished panels, and keeps them fair and in one group if they were.
import random { Rng }
import ../conflicts/joins
import ../conflicts/reasons { is_fair_around, is_reason, is_refusal }
import ../conflicts/relay { Mover, Policy }
import ../conflicts/request { check_room }
import ../conflicts/seating { Seating }
import ../conflicts/shares
import ../core/bans { Bans }
import ../core/groups
import ../core/problem { Problem }
import ../core/rules { has_shape }
import ../core/shape { Shape }
import ../core/tally { Layout, Tally }
import ../search/greedy
import ../search/seats { Seat }
import ../search/swaps { usual_effort }
import ./stand_ins

// Finished panels, and the bans that they have to go on keeping.
pub type Dealing { pub readonly shape: Shape, pub readonly bans: Bans, pub readonly layout: Layout }
  claim is_fair_around(@bans, @shape, @layout) and @bans.are_within(@shape)

pub fn Dealing.new(shape: Shape, take bans: Bans, take layout: Layout) -> Dealing {
  proved require is_fair_around(bans, shape, layout), bans.are_within(shape)

  Dealing { shape, bans, layout }
}

// The result, or the problem, has the items' new positions.
pub fn Dealing.without(self, gone: Size) -> Dealing fails Problem {
  proved require gone < @shape.item_count
  claim (fails :too_few_items) == (@shape.item_count == @shape.panel_size)
  claim if succeeds {
    result.shape == Shape { ..@shape, item_count: @shape.item_count - 1 }
      and identical(result.bans, @bans.without(gone))
  }

  claim if fails problem {
    problem is :too_few_items
      or is_refusal(
        problem,
        Shape { ..@shape, item_count: @shape.item_count - 1 },
        @bans.without(gone),
      )
  }

  claim if fails problem {
    problem is :too_few_items or any panel: Size, item: Size { @bans.forbids(panel, item) }
  }

  claim never panics except [Tally.add, greedy.meetings_with]
  claim terminates

  shape = Shape(@shape.item_count - 1, @shape.panel_size, @shape.panel_count)
  bans = @bans.without(gone)
  check_room(shape, bans)
  var rng = random.new(0)
  (filled, seats) = stand_ins.fill(shape, bans, @layout, gone)
  var layout = even_shares(shape, bans, filled, seats, edit rng)
  is_split = not is_one_group(shape, layout) and is_one_group(@shape, @layout)
  if is_split and mend_split(shape, bans, layout, seats, edit rng) is some(mended) {
    layout = mended
  }

  Dealing { shape, bans, layout }
}

// A stand-in can end up two seats ahead of an item that was already in its panel, or is banned from
// it. `seats` are the stand-ins' seats.
fn even_shares(
  shape: Shape,
  bans: Bans,
  take layout: Layout,
  seats: Set<Seat>,
  edit rng: Rng,
) -> Layout fails Problem {
  proved require has_shape(shape, layout), bans.hold_in(layout)
  claim if succeeds { is_fair_around(bans, shape, result) }
  claim if fails problem {
    (problem is :under_shares(_) | :over_shares(_)) and is_reason(problem, shape, bans)
  }

  claim succeeds or any panel: Size, item: Size { bans.forbids(panel, item) }

  // Each of these moves nothing once the shares are even, and the least disruptive is first.
  var mover = Mover(Seating(shape, layout), edit rng)
  shares.even_out_within(edit mover, bans, among_stand_ins(seats))
  shares.even_out_within(edit mover, bans, Policy { is_direct: true })
  shares.even_out(edit mover, bans)
  mover.seating.layout
}

// Changes only stand-ins, and is none if it can't make one group that way. Without bans, each of
// the groups has a stand-in that it can spare, so swapping those always does.
fn mend_split(
  shape: Shape,
  bans: Bans,
  layout: Layout,
  take seats: Set<Seat>,
  edit rng: Rng,
) -> Layout? {
  proved require is_fair_around(bans, shape, layout), bans.are_within(shape)
  claim if result is some(mended) { is_fair_around(bans, shape, mended) }

  policy = among_stand_ins(seats)
  joined = joins.join_around_bans(shape, layout, bans, 1, usual_effort, edit rng, policy)
  if joined.groups.size == 1 { joined.layout } else { none }
}

// The rota's first order picks the stand-ins, however large the design. Drawing it again would be
// faster for some, but would change their seats.
fn among_stand_ins(take seats: Set<Seat>) -> Policy {
  Policy { scope: :among(seats), may_redraw: false }
}

fn is_one_group(shape: Shape, layout: Layout) -> Bool {
  proved require has_shape(shape, layout)

  groups.find(shape.item_count, layout).size == 1
}
