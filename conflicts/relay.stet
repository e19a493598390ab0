// Moves a seat from an item that has more than a limit to one that has fewer. It may take a relay,
// in which each item between them gains one seat and gives up another. That's a flow's augmenting
// path, found without listing the items that each panel allows.
import random { Rng }
import ../core/bans { Bans }
import ../core/shape { run_of_items }
import ../search/seats { Seat }
import ./seating { Seating }

// The order in which panels are looked at. Each search starts where the last one ended, so that it
// doesn't begin with the panels that have been used up.
pub type Rota { panels: List<Size>, start: Size }

// Bans often follow the panels' order, in which the two halves of a relay would be far apart.
pub fn Rota.new(panel_count: Size, edit rng: Rng) -> Rota {
  var panels = run_of_items(0, panel_count)
  rng.shuffle(edit panels)
  Rota { panels, start: 0 }
}

pub fn Rota.end_with(edit self, panel: Size) {
  at = @panels.find(panel) else panic("a rota has every panel")
  @start = (at + 1) % @panels.size
}

fn Rota.index_after(self, steps: Size) -> Size {
  if @start + steps < @panels.size { @start + steps } else { @start + steps - @panels.size }
}

pub type Outcome =
  | moved
  // These items can take no seat from the rest. They include all that have fewer than the limit,
  // and none that has more.
  | cut_off(List<Size>)

type Reach {
  // How many seats change hands on the way to each item, if it's been reached.
  depths: List<Size?>,
  seats: List<Seat>,  // The seat that each item would take, if its depth is above 0.
  unreached: List<Size>,
}

pub fn move_seat(edit seating: Seating, limit: Int, bans: Bans, edit rota: Rota) -> Outcome {
  var reach = Reach(seating, limit)
  needy = reach.search(seating, limit, bans, edit rota) else return :cut_off(reach.unreached)
  reach.hand_over(edit seating, needy)
  :moved
}

fn Reach.new(seating: Seating, limit: Int) -> Reach {
  Reach {
    depths: seating.turns.map(turns => if turns > limit { some(Size(0)) } else { none }),
    seats: List.filled(seating.turns.size, Seat { panel: 0, place: 0 }),
    unreached: seating.shape.items().filter(item => seating.turns[item] <= limit),
  }
}

// Goes round the panels until it reaches an item that has fewer seats than the limit, or a whole
// round reaches nothing new.
fn Reach.search(edit self, seating: Seating, limit: Int, bans: Bans, edit rota: Rota) -> Size? {
  var offered = Set<Size>()
  loop {
    left = @unreached.size
    for step in 0..rota.panels.size {
      panel = rota.panels[rota.index_after(step)]
      seat = @nearest_seat(seating, panel) else continue
      if not offered.add(panel) { continue }
      needy = @offer(seat, seating, limit, bans) else continue
      rota.start = rota.index_after(step + 1)
      return needy
    }

    if @unreached.size == left { return none }
  }
}

// The seat of the panel's item with the least depth. A short relay changes less of the design.
fn Reach.nearest_seat(self, seating: Seating, panel: Size) -> Seat? {
  var nearest: Seat? = none, least = Int.max_value()
  for place, item in seating.layout[panel] {
    depth = @depths[item] else continue
    if depth < least { (nearest, least) = (Seat { panel, place }, depth) }
  }

  nearest
}

// Reaches each item that could take the seat, and returns one that has fewer seats than the limit.
fn Reach.offer(edit self, seat: Seat, seating: Seating, limit: Int, bans: Bans) -> Size? {
  depth = @depths[seating.layout[seat.panel][seat.place]] else panic("the seat's item was reached")
  for item in @unreached {
    if not seating.can_join(seat.panel, item, bans) { continue }
    @depths[item] = depth + 1
    @seats[item] = seat
    if seating.turns[item] < limit { return item }
  }

  @unreached.retain(item => @depths[item] is none)
  none
}

// Follows the relay back from its last item.
fn Reach.hand_over(self, edit seating: Seating, needy: Size) {
  var taker = needy
  while @depths[taker] != 0 {
    seat = @seats[taker]
    giver = seating.layout[seat.panel][seat.place]
    seating.give(seat, taker)
    taker = giver
  }
}
