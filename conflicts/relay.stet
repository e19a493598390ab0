// Moves a seat from an item that has more than a limit to one that has fewer. It may take a relay,
// in which each item between them gains one seat and gives up another. That's a flow's augmenting
// path, found without listing the items that each panel allows.
import random { Rng }
import ../core/bans { Bans }
import ../core/numbering { numbers_from }
import ../core/rules { is_set_of_items }
import ../core/shape { Count, max_count }
import ../search/seats { Scope, Seat, is_seat }
import ./reasons { are_cut_off }
import ./seating { Seating }

part proofs/relay

// Drawing a rota's order costs about as much as one round of it, so an order lasts for a few. It
// also lasts for a million steps, since a shorter stall is too brief to matter. Both are rules of
// thumb, and changing either changes some large designs.
const rounds_per_draw = 4
const least_steps_per_draw = 1_000_000

// A seating whose seats can be moved by relays.
pub type Mover { pub readonly seating: Seating, rota: Rota }
  claim @rota.panel_count() == @seating.shape.panel_count

pub fn Mover.new(take seating: Seating, edit rng: Rng) -> Mover {
  claim identical(result.seating, old seating)

  rota = Rota(seating.shape.panel_count, edit rng)
  Mover { seating, rota }
}

// Gives a seat away with no relay, which may leave the shares uneven.
pub fn Mover.give(edit self, seat: Seat, item: Size) {
  proved require is_seat(@seating.layout, seat), item < @seating.shape.item_count
  proved require not @seating.layout[seat.panel].has(item)

  @seating.give(seat, item)
}

// The order in which panels are looked at. Each search starts where the last one ended, so that it
// doesn't begin with the panels that have been used up.
type Rota { panels: List<Size>, start: Size, rng: Rng, steps_left: Size }
  claim @start < @panels.size <= max_count
  claim every panel: Size { @panels.has(panel) == (panel < @panels.size) }

spec fn Rota.panel_count(self) -> Int { @panels.size }

// Bans often follow the panels' order, in which the two halves of a relay would be far apart.
fn Rota.new(panel_count: Count, edit rng: Rng) -> Rota {
  claim result.panel_count() == panel_count

  var panels = numbers_from(0, panel_count)
  rng.shuffle(edit panels)
  Rota { panels, start: 0, rng, steps_left: rounds_per_draw * panel_count + least_steps_per_draw }
}

fn Rota.count_steps(edit self, steps: Size) { @steps_left = max(0, @steps_left - steps) }

// Searches use up the panels that they pass, which can leave those for the first step of a relay
// all in one stretch, just behind the start. Every search would then take a whole round, so the
// order is drawn again after a few rounds, once they've taken long enough to matter.
fn Rota.refresh(edit self) {
  claim @panel_count() == (old self).panel_count()
  claim never panics

  if @steps_left == 0 { self = Rota(@panels.size, edit @rng) }
}

fn Rota.index_after(self, steps: Size) -> Size {
  if @start + steps < @panels.size { @start + steps } else { @start + steps - @panels.size }
}

// Which relays may be used, and how they're looked for.
pub data Policy {
  scope: Scope = :all,
  is_direct: Bool = false,  // Whether each relay has to be of just one seat.
  may_redraw: Bool = true,  // Whether the rota's order may be drawn again, to save time.
}

pub spec fn Policy.allows_any(self) -> Bool { @scope is :all and not @is_direct }

// Whether the seat may be taken from an item of this depth.
fn Policy.allows(self, seat: Seat, depth: Size) -> Bool {
  @scope.has(seat) and (depth == 0 or not @is_direct)
}

pub type Outcome =
  | moved
  // Under the policy, these items can take no seat from the rest. They include all that have fewer
  // than the limit, and none that has more.
  | cut_off(List<Size>)

type Reach {
  // How many seats change hands on the way to each item, if it's been reached.
  depths: List<Size?>,
  seats: List<Seat>,  // The seat that each item would take, if its depth is above 0.
  unreached: List<Size>,
}

pub spec fn surplus(turns: [Int], limit: Int) -> Int {
  claim result >= 0

  turns.sum(count => max(0, count - limit))
}

pub spec fn is_cut(items: [Size], seating: Seating, limit: Int, bans: Bans) -> Bool {
  is_set_of_items(items, seating.shape.item_count)
    and are_cut_off(items, seating.layout, bans)
    and every item, count in seating.turns {
      if items.has(item) { count <= limit } else { count >= limit }
    }
}

pub fn Mover.move_seat(edit self, limit: Int, bans: Bans, policy: Policy) -> Outcome {
  proved require bans.hold_in(@seating.layout)
  claim bans.hold_in(@seating.layout) and @seating.shape == old @seating.shape
  claim every item, count in @seating.turns { count <= max(limit, (old @seating.turns)[item]) }
  claim if result is :moved {
    surplus(@seating.turns, limit) < surplus(old @seating.turns, limit)
  }

  claim if result is :cut_off(items) {
    identical(@seating, old @seating)
      and if policy.allows_any() { is_cut(items, @seating, limit, bans) }
  }

  claim never panics
  claim terminates

  if policy.may_redraw { @rota.refresh() }
  var reach = Reach(@seating, limit)
  needy =
    reach.search(@seating, limit, bans, policy, edit @rota) else return :cut_off(reach.unreached)
  reach.hand_over(edit @seating, needy, proof_only(limit), proof_only(bans))
  :moved
}

fn Reach.new(seating: Seating, limit: Int) -> Reach {
  claim result.is_open(seating, limit)
  claim every bans: Bans { result.has_relays(seating, limit, bans) }

  Reach {
    depths: seating.turns.map(turns => if turns > limit { some(Size(0)) } else { none }),
    seats: List.filled(seating.turns.size, Seat { panel: 0, place: 0 }),
    unreached: seating.shape.items().filter(item => seating.turns[item] <= limit),
  }
}

// Goes round the panels until it reaches an item that has fewer seats than the limit, or a whole
// round reaches nothing new.
fn Reach.search(
  edit self,
  seating: Seating,
  limit: Int,
  bans: Bans,
  policy: Policy,
  edit rota: Rota,
) -> Size? {
  proved require @has_relays(seating, limit, bans), @is_open(seating, limit)
  proved require rota.panels.size == seating.layout.size
  claim @has_relays(seating, limit, bans) and rota.panels == old rota.panels
  claim if result is some(item) { @is_needy(item, seating, limit) }
  claim if result is none and policy.allows_any() {
    @is_open(seating, limit) and are_cut_off(@unreached, seating.layout, bans)
  }

  claim never panics
  claim terminates

  var offered = Set<Size>()
  loop {
    invariant @has_relays(seating, limit, bans) and @is_open(seating, limit)
    invariant every panel in offered { admits_none(@unreached, panel, seating, bans) }
    decreases @unreached.size

    left = @unreached.size
    spec before = @unreached
    for step in 0..rota.panels.size {
      invariant @unreached.size < left or @unreached == before
      invariant if @unreached.size == left and policy.allows_any() {
        every at, done in rota.panels {
          if rota.steps_to(at) < step { is_closed(before, done, seating, bans) }
        }
      }

      panel = rota.panels[rota.index_after(step)]
      seat = @nearest_seat(seating, panel, policy) else continue
      if not offered.add(panel) { continue }
      needy = @offer(seat, seating, limit, bans) else continue
      rota.start = rota.index_after(step + 1)
      rota.count_steps(step + 1)
      return needy
    }

    if @unreached.size == left { return none }
    rota.count_steps(rota.panels.size)
  }
}

// The seat of the panel's item with the least depth. A short relay changes less of the design.
fn Reach.nearest_seat(self, seating: Seating, panel: Size, policy: Policy) -> Seat? {
  proved require panel < seating.layout.size, @depths.size == seating.shape.item_count
  claim if result is some(seat) {
    seat.panel == panel
      and is_seat(seating.layout, seat)
      and @depths[seating.layout[panel][seat.place]] is not none
  }

  claim if result is none and policy.allows_any() {
    every item in seating.layout[panel] { @depths[item] is none }
  }

  claim never panics

  var nearest: Seat? = none, least = Int.max_value()
  for place, item in seating.layout[panel] {
    invariant if nearest is none and policy.allows_any() {
      least == Int.max_value()
        and every seen in seating.layout[panel][..place] { @depths[seen] is none }
    }

    depth = @depths[item] else continue
    seat = Seat { panel, place }
    if depth < least and policy.allows(seat, depth) { (nearest, least) = (seat, depth) }
  }

  nearest
}

// Reaches each item that could take the seat, and returns one that has fewer seats than the limit.
fn Reach.offer(edit self, seat: Seat, seating: Seating, limit: Int, bans: Bans) -> Size? {
  proved require @has_relays(seating, limit, bans), @is_open(seating, limit)
  proved require is_seat(seating.layout, seat),
    @depths[seating.layout[seat.panel][seat.place]] is not none
  claim @has_relays(seating, limit, bans)
  claim if result is some(item) { @is_needy(item, seating, limit) }
  claim if result is none {
    @is_open(seating, limit)
      and admits_none(@unreached, seat.panel, seating, bans)
      and (@unreached.size < old @unreached.size or @unreached == old @unreached)
      and every item in @unreached { (old @unreached).has(item) }
  }

  claim never panics

  depth = @depths[seating.layout[seat.panel][seat.place]] else panic("the seat's item was reached")
  for at, item in @unreached {
    invariant @has_relays(seating, limit, bans)
    invariant every a, now in @depths {
      if @unreached[..at].has(a) and can_take(a, seat.panel, seating, bans) {
        now is some(steps) and steps == depth + 1 and seating.turns[a] >= limit
      } else {
        now == (old @depths)[a]
      }
    }

    if not seating.can_join(seat.panel, item, bans) { continue }
    @depths[item] = depth + 1
    @seats[item] = seat
    if seating.turns[item] < limit { return item }
  }

  @unreached.retain(item => @depths[item] is none)
  none
}

// Follows the relay back from its last item.
fn Reach.hand_over(
  self,
  edit seating: Seating,
  needy: Size,
  limit: ProofOnly<Int>,
  bans: ProofOnly<Bans>,
) {
  proved require @has_relays(seating, limit, bans),
    @is_needy(needy, seating, limit),
    bans.hold_in(seating.layout)
  claim bans.hold_in(seating.layout) and seating.shape == old seating.shape
  claim every item, count in seating.turns { count <= max(limit, (old seating.turns)[item]) }
  claim surplus(seating.turns, limit) < surplus(old seating.turns, limit)
  claim never panics
  claim terminates

  var taker = needy
  while @depths[taker] != 0 {
    invariant taker < @depths.size and @depths[taker] is not none
    invariant every a, count in seating.turns {
      count == (old seating.turns)[a] + Int(a == needy) - Int(a == taker)
    }

    // The seats that have changed hands were all further from the start than the rest of the relay.
    invariant every a, depth in @depths {
      if depth is some(steps) and 0 < steps <= (@depths[taker] else 0) {
        @has_step(a, steps, seating, bans)
      }
    }

    decreases @depths[taker] else 0

    seat = @seats[taker]
    giver = seating.layout[seat.panel][seat.place]
    seating.give(seat, taker)
    taker = giver
  }
}
