// Evens out the pair counts by swapping items between panels.
import random { Rng }
import ../core/bans { Bans }
import ../core/rules { has_shape, is_reseating }
import ../core/shape { Shape }
import ../core/tally { Layout, Tally }
import ./seats { Seat, can_swap, is_seat }

// Effort is a percentage of this, which is what `deal` spends by default, and `withdraw` always.
pub const usual_effort = 100

// Work is counted in pairs looked at, and not in time, so that a result can be repeated. Each unit
// of effort allows this much, and more for each meeting in the design.
const base_work = 500_000
const work_per_meeting = 5

// Bans can rule out even pair counts, and spending all of the work in vain would dwarf a plain
// design that needed no search. So with bans it works in stints, and stops after one that removes
// no more than one part in this many of the unevenness.
const gain_parts = 200

// How many swaps are compared for a seat.
const candidates_per_seat = 16

// A swap that adds one to the unevenness is made one time in this many, to leave a local minimum.
const uphill_odds = 500

type Search {
  shape: Shape,
  layout: Layout,
  tally: Tally,
  share: Int,             // The mean pair count, rounded down.
  is_marked: List<Bool>,  // Marks the items of one panel while its swaps are compared.
  work_left: i128,
}

// Returns the most even layout that it came across. It stops when the pair counts differ by at most
// one, which can't be improved on, or when it has spent its effort or a stint gains too little. No
// swap breaks a ban.
pub fn improve(
  shape: Shape,
  take layout: Layout,
  effort: u32,
  edit rng: Rng,
  bans: Bans = Bans([]),
) -> Layout {
  proved require has_shape(shape, layout)
  claim is_reseating(shape, old layout, result)
  claim if bans.hold_in(old layout) { bans.hold_in(result) }

  var search = Search(shape, layout, effort), unevenness = search.unevenness()
  var best = layout, lowest = unevenness, changed_panels = Set<Size>()
  var seat = Seat { panel: 0, place: 0 }
  stint = if bans.count() == 0 { search.work_left } else { stint_of(shape, bans, effort) }
  var stint_end = search.work_left - stint, before_stint = lowest
  while unevenness > 0 and search.work_left > 0 {
    invariant is_reseating(shape, old layout, search.layout)
    invariant is_reseating(shape, old layout, best)
    invariant if bans.hold_in(old layout) { bans.hold_in(search.layout) and bans.hold_in(best) }
    invariant every at, panel in best { changed_panels.has(at) or panel == search.layout[at] }
    invariant every at in changed_panels { at < best.size }
    invariant seat.panel < shape.panel_count and seat.place < shape.panel_size

    if search.work_left <= stint_end {
      if before_stint - lowest <= before_stint / gain_parts { break }
      (stint_end, before_stint) = (search.work_left - stint, lowest)
    }

    seat = next_seat(shape, seat)
    if not search.is_crowded(seat) { continue }
    (other, change) = search.best_swap(seat, bans, edit rng) else continue
    if not should_accept(change, edit rng) { continue }

    search.swap(seat, other)
    unevenness += change
    changed_panels.extend([seat.panel, other.panel])
    if unevenness < lowest {
      lowest = unevenness
      catch_up(edit best, search.layout, replace(edit changed_panels, Set()))
    }
  }

  best
}

// A stint has to be long enough to show a gain. Looking at every seat takes at most four units of
// work for each meeting, with panels of two, so the usual effort allows that. It allows as much for
// each ban, since bans waste tries. A small design has about ten stints, which is a rule of thumb.
fn stint_of(shape: Shape, bans: Bans, effort: u32) -> i128 {
  i128(effort) * (base_work / 10 + 4 * (shape.meeting_count() + bans.count()) / usual_effort)
}

// Copies just the panels that differ, since copying them all at each gain would take quadratic
// time.
fn catch_up(edit behind: Layout, latest: Layout, changed_panels: Set<Size>) {
  proved require behind.size == latest.size
  proved require every at, panel in behind { changed_panels.has(at) or panel == latest[at] }
  proved require every at in changed_panels { at < latest.size }
  claim behind == latest
  claim never panics

  for panel in changed_panels { behind[panel] = latest[panel] }
}

fn should_accept(change: Int, edit rng: Rng) -> Bool {
  change <= 0 or (change == 1 and rng.below(uphill_odds) == 0)
}

fn next_seat(shape: Shape, seat: Seat) -> Seat {
  if seat.place + 1 < shape.panel_size { return Seat { ..seat, place: seat.place + 1 } }
  Seat { panel: (seat.panel + 1) % shape.panel_count, place: 0 }
}

fn Search.new(shape: Shape, take layout: Layout, effort: u32) -> Search {
  proved require has_shape(shape, layout)

  tally = Tally.of(shape, layout)
  Search {
    shape,
    layout,
    tally,
    share: shape.meeting_count() / shape.pair_count(),
    is_marked: List.filled(shape.item_count, false),
    work_left: i128(effort) * (base_work + work_per_meeting * i128(shape.meeting_count())),
  }
}

// The total penalty. A pair has none if its count is `share` or one more.
fn Search.unevenness(self) -> i128 {
  var total: i128 = 0, unmet = @shape.pair_count()
  @tally.each_met((_, _, count) => {
    total += penalty(count - @share)
    unmet -= 1
  })

  total + unmet * penalty(-@share)
}

// A count that's 1, 2 or 3 too high or low costs 1, 5 or 14, which grows as a cube. With a square,
// the search would let a few pairs stray far from the rest, in return for small gains elsewhere.
fn penalty(surplus: Int) -> i128 {
  distance = i128(max(surplus - 1, -surplus))
  distance * (distance + 1) * (2 * distance + 1) / 6
}

// Equals `penalty(surplus + 1) - penalty(surplus)`.
fn added_penalty(surplus: Int) -> Int { surplus * max(surplus, -surplus) }

// Whether the item has met someone in its panel repeatedly, and more than its share. While the
// counts are uneven, some seat is crowded.
fn Search.is_crowded(edit self, seat: Seat) -> Bool {
  proved require @work_left > 0

  @work_left -= @shape.panel_size
  item = @layout[seat.panel][seat.place]
  @layout[seat.panel].any(other => other != item and @tally.get(item, other) > max(@share, 1))
}

// Draws some other seats, and returns the best one to swap with and the change in unevenness.
fn Search.best_swap(edit self, seat: Seat, bans: Bans, edit rng: Rng) -> (Seat, Int)? {
  proved require has_shape(@shape, @layout),
    is_seat(@layout, seat),
    @is_marked.size == @shape.item_count
  proved require @work_left > -@shape.panel_size
  claim @layout == old @layout
  claim if result is some((other, _)) {
    can_swap(@layout, seat, other) and is_allowed(@layout, seat, other, bans)
  }

  for item in @layout[seat.panel] { @is_marked[item] = true }
  var best: (Seat, Int)? = none
  for tried in 0..candidates_per_seat {
    invariant @work_left == old @work_left - tried * 4 * @shape.panel_size
    invariant if best is some((chosen, _)) {
      can_swap(@layout, seat, chosen) and is_allowed(@layout, seat, chosen, bans)
    }

    @work_left -= 4 * @shape.panel_size
    other = Seat { panel: rng.below(@shape.panel_count), place: rng.below(@shape.panel_size) }
    change = @change_from_swap(seat, other) else continue
    if best is some((_, least)) and least <= change { continue }
    if not is_allowed(@layout, seat, other, bans) { continue }
    best = (other, change)
    if change < 0 { break }
  }

  for item in @layout[seat.panel] { @is_marked[item] = false }
  best
}

fn is_allowed(layout: Layout, a: Seat, b: Seat, bans: Bans) -> Bool {
  proved require is_seat(layout, a), is_seat(layout, b)
  claim never panics

  bans.allows(a.panel, layout[b.panel][b.place]) and bans.allows(b.panel, layout[a.panel][a.place])
}

// It's none if the swap would repeat an item in a panel.
fn Search.change_from_swap(self, here: Seat, there: Seat) -> Int? {
  proved require is_seat(@layout, here), is_seat(@layout, there)
  proved require every item in @layout[there.panel] { item < @is_marked.size }
  proved require every item in @layout[here.panel] { @is_marked.get(item) == true }
  claim if result is not none { can_swap(@layout, here, there) }

  leaving = @layout[here.panel][here.place]
  arriving = @layout[there.panel][there.place]
  if @is_marked[arriving] or @layout[there.panel].has(leaving) { return none }

  var change = 0
  for item in @layout[here.panel] {
    if item != leaving { change += @change_for(item, loses: leaving, gains: arriving) }
  }

  for item in @layout[there.panel] {
    if @is_marked[item] {
      // An item that's in both panels keeps its counts, so take back what was added for it.
      change -= @change_for(item, loses: leaving, gains: arriving)
    } else if item != arriving {
      change += @change_for(item, loses: arriving, gains: leaving)
    }
  }

  change
}

inline fn Search.change_for(self, item: Size, loses: Size, gains: Size) -> Int {
  proved require item != loses, item != gains

  added_penalty(@tally.get(item, gains) - @share)
    - added_penalty(@tally.get(item, loses) - 1 - @share)
}

fn Search.swap(edit self, a: Seat, b: Seat) {
  proved require has_shape(@shape, @layout), can_swap(@layout, a, b)
  claim is_reseating(@shape, old @layout, @layout)
  claim every at, panel in @layout { at == a.panel or at == b.panel or panel == (old @layout)[at] }
  claim every bans: Bans {
    if bans.hold_in(old @layout) and is_allowed(old @layout, a, b, bans) { bans.hold_in(@layout) }
  }

  for seat in [a, b] { @count_meetings(seat, -1) }
  seats.swap_items(edit @layout, a, b)
  for seat in [a, b] { @count_meetings(seat, 1) }
}

fn Search.count_meetings(edit self, seat: Seat, change: Int) {
  item = @layout[seat.panel][seat.place]
  for other in @layout[seat.panel] {
    if other != item { @tally.add(item, other, change) }
  }
}
