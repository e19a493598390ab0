// The slow model: obvious answers, written from the spec. It calls none of the package's code.
import graph { Network }
import random { Rng }
import ../../core/bans { Ban }
import ../../core/problem { Problem }
import ../../core/shape { Shape }

// Generates every kind of small shape, from panels of two to panels that hold every item.
pub data Small { size: Int, spare_items: Int, count: Int }
  where 2 <= size <= 7 and 0 <= spare_items <= 20 and 1 <= count <= 30

pub fn Small.shape(self) -> Shape {
  Shape { item_count: @size + @spare_items, panel_size: @size, panel_count: @count }
}

pub fn shared(panels: [List<Size>], a: Size, b: Size) -> Int {
  panels.count(panel => panel.has(a) and panel.has(b))
}

// The count of each pair, whether or not it met.
pub fn pair_counts(shape: Shape, panels: [List<Size>]) -> List<Int> {
  var counts = List<Int>()
  for a in 0..shape.item_count {
    for b in a + 1..shape.item_count { counts.push(shared(panels, a, b)) }
  }

  counts
}

// Whether the panels have the right shape, repeat no item, and give the items nearly equal turns.
pub fn is_fair(shape: Shape, panels: [List<Size>]) -> Bool {
  turns = List.filled_by(shape.item_count, item => panels.count(panel => panel.has(item))).sorted()
  panels.size == shape.panel_count
    and panels.all(panel => panel.size == shape.panel_size and Set.of(panel).size == panel.size)
    and panels.all(panel => panel.all(item => item < shape.item_count))
    and turns[turns.size - 1] - turns[0] <= 1
}

// The items that chains of comparisons lead to from `start`, in order.
pub fn reached(panels: [List<Size>], start: Size) -> List<Size> {
  var found = Set.of([start])
  loop {
    size = found.size
    for panel in panels {
      if panel.any(item => found.has(item)) { found.extend(panel) }
    }

    if found.size == size { return found.keys().sorted() }
  }
}

// The largest group is first. Of two that tie, the one with the earlier item is.
pub fn groups(item_count: Size, panels: [List<Size>]) -> List<List<Size>> {
  var found = List<List<Size>>()
  for item in 0..item_count {
    if not found.any(group => group.has(item)) { found.push(reached(panels, item)) }
  }

  found.sorted_by(group => (-group.size, group[0]))
}

// Whether the pair counts differ by at most one.
pub fn is_level(shape: Shape, panels: [List<Size>]) -> Bool {
  counts = pair_counts(shape, panels).sorted()
  counts[counts.size - 1] - counts[0] <= 1
}

pub fn squared_counts(shape: Shape, panels: [List<Size>]) -> Int {
  pair_counts(shape, panels).sum(count => count * count)
}

// Each step that a pair's count takes beyond the two most even values costs the next square.
pub fn unevenness(shape: Shape, panels: [List<Size>]) -> Int {
  counts = pair_counts(shape, panels)
  low = counts.sum() / counts.size
  var total = 0
  for count in counts {
    for step in 1..=max(low - count, count - (low + 1)) { total += step * step }
  }

  total
}

// Each panel can merge at most `panel_size` groups into one.
pub fn fewest_groups(shape: Shape) -> Int {
  max(1, shape.item_count - shape.panel_count * (shape.panel_size - 1))
}

// A group of n panels needs n - 1 items that are in two of them, and only the seats beyond one each
// can give an item a second.
pub fn largest_group(shape: Shape) -> Int {
  second_seats = max(0, shape.panel_count * shape.panel_size - shape.item_count)
  panels = min(shape.panel_count, second_seats + 1)
  min(shape.item_count, panels * shape.panel_size - (panels - 1))
}

pub fn is_perfect(shape: Shape, panels: [List<Size>]) -> Bool {
  var counts = List.filled(shape.item_count, List.filled(shape.item_count, 0))
  for panel in panels {
    for a in panel {
      for b in panel { counts[a][b] += 1 }
    }
  }

  for a, row in counts {
    if row[..a].any(count => count != counts[1][0]) { return false }
  }

  is_fair(shape, panels)
}

pub fn is_prime_power(number: Int) -> Bool {
  divisors = List.filled_by(number, at => at + 1).filter(n => n > 1 and number % n == 0)
  number >= 2 and divisors.all(divisor => divisor % divisors[0] == 0)
}

// The number of different panels. It fits an i128 for up to 120 items.
pub fn possible_panels(item_count: Int, panel_size: Int) -> i128 {
  if panel_size == 0 { return 1 }
  possible_panels(item_count - 1, panel_size - 1) * item_count / panel_size
}

pub fn keeps(listed: [Ban], panels: [List<Size>]) -> Bool {
  listed.all(ban => not panels[ban.panel].has(ban.item))
}

// Draws bans of any density. Some fall on just the first panels and items, since bans that are
// spread evenly are seldom hard to keep.
pub fn draw_bans(shape: Shape, edit rng: Rng) -> List<Ban> {
  (panels, items) = (rng.between(0, shape.panel_count), rng.between(0, shape.item_count))
  (inside, outside) = (rng.between(0, 12), rng.between(0, rng.between(0, 6)))
  var listed = List<Ban>()
  for panel in 0..shape.panel_count {
    for item in 0..shape.item_count {
      tenths = if panel < panels and item < items { inside } else { outside }
      if rng.below(10) < tenths { listed.push(Ban { panel, item }) }
    }
  }

  listed
}

// The most panels that keep their bans in any one order, by a matching over every pair that fits.
pub fn most_that_fit(listed: [Ban], panels: [List<Size>]) -> Int {
  var edges = List<(Int, Int)>()
  for position in 0..panels.size {
    banned = listed.filter(ban => ban.panel == position)
    for at, panel in panels {
      if not banned.any(ban => panel.has(ban.item)) { edges.push((position, panels.size + at)) }
    }
  }

  network = Network.undirected(2 * panels.size, edges) else panic("every edge joins two nodes")
  network.maximum_matching()[..panels.size].count(partner => partner is not none)
}

pub fn draw_bans_kept_by(shape: Shape, panels: [List<Size>], edit rng: Rng) -> List<Ban> {
  draw_bans(shape, edit rng).filter(ban => not panels[ban.panel].has(ban.item))
}

// Whether any fair dealing keeps the bans.
pub fn can_be_kept(shape: Shape, listed: [Ban]) -> Bool {
  unfillable_seats(shape, List.filled(shape.panel_count, []), listed) == 0
}

// How many seats can't be filled fairly while the items in `kept` stay in their panels, by a flow
// through every seat that's allowed. Each item sends its least share to the sink, and may send one
// of the seats that are left over.
pub fn unfillable_seats(shape: Shape, kept: [List<Size>], listed: [Ban]) -> Int {
  (v, k, b) = (shape.item_count, shape.panel_size, shape.panel_count)
  (source, left_over, sink) = (v + b, v + b + 1, v + b + 2)
  banned = Set.of(listed)
  var edges: List<(Int, Int, Int)> = [(left_over, sink, k * b % v)]
  for item in 0..v {
    edges.extend([(item, sink, k * b / v), (item, left_over, 1)])
  }

  for panel, held in kept {
    edges.push((source, v + panel, k - held.size))
    for item in 0..v {
      if held.has(item) {
        edges.push((source, item, 1))
      } else if not banned.has(Ban { panel, item }) {
        edges.push((v + panel, item, 1))
      }
    }
  }

  network = Network.from_edges(sink + 1, edges.map(edge => (edge.0, edge.1)))
    else panic("every edge joins two nodes")
  k * b - Int(network.max_flow(source, sink, edges.map(edge => u32(edge.2))).total)
}

// Whether a refusal's items are in order, and really can't get their least shares or must get more
// than their greatest.
pub fn is_true_of_shares(problem: Problem, shape: Shape, listed: [Ban]) -> Bool {
  (v, k, b) = (shape.item_count, shape.panel_size, shape.panel_count)
  items = match problem {
    :under_shares(named) | :over_shares(named) => named
    else => return false
  }

  banned = Set.of(listed)
  all = List.filled_by(v, item => Size(item))
  var most = 0, fewest = 0
  for panel in 0..b {
    allowed = all.filter(item => not banned.has(Ban { panel, item }))
    most += min(k, allowed.count(item => items.has(item)))
    fewest += max(0, k - allowed.count(item => not items.has(item)))
  }

  if items != all.filter(item => items.has(item)) { return false }
  if problem is :under_shares(_) { return most < items.size * (k * b / v) }
  fewest > items.size * ((k * b + v - 1) / v)
}

// Seats one of the remaining items in place of `gone` in each panel, or is none if a panel allows
// none. The result needn't be fair.
pub fn with_stand_ins(
  remaining: [Size],
  before: [List<Size>],
  gone: Size,
  listed: [Ban],
) -> List<List<Size>>? {
  var panels = copy before
  for panel, held in before {
    place = held.find(gone) else continue
    ranked = remaining
      .filter(item => not held.has(item) and not listed.has(Ban { panel, item }))
      .map(
        item => (
          panels.count(each => each.has(item)),
          held.filter(other => other != gone).sum(other => shared(panels, item, other)),
          item,
        )
      )
    panels[panel][place] = (try ranked.sorted().first()).2
  }

  panels
}

// Whether any stand-ins at all are fair, keep the bans and connect the remaining items.
pub fn can_stay_connected(
  remaining: [Size],
  panels: [List<Size>],
  gone: Size,
  listed: [Ban],
) -> Bool {
  panel = panels.find_where(held => held.has(gone)) else {
    turns = remaining.map(item => panels.count(held => held.has(item))).sorted()
    return turns[turns.size - 1] - turns[0] <= 1 and reached(panels, remaining[0]) == remaining
  }

  for item in remaining {
    if panels[panel].has(item) or listed.has(Ban { panel, item }) { continue }
    var filled = copy panels
    filled[panel] = panels[panel].map(held => if held == gone { item } else { held })
    if can_stay_connected(remaining, filled, gone, listed) { return true }
  }

  false
}

// The seats in which the panels differ, other than those that `gone` had.
pub fn other_changes(before: [List<Size>], after: [List<Size>], gone: Size) -> Int {
  var changes = 0
  for panel, held in before {
    for place, item in held { changes += Int(item != gone and after[panel][place] != item) }
  }

  changes
}
