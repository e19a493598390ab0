// Builds panels one seat at a time, giving each seat to an item that has seldom met the others
// there.
import random { Rng }
import ../core/rules { appearances, has_even_appearances, has_no_repeats, has_shape, is_panel }
import ../core/shape { Shape }
import ../core/tally { Layout, Tally }

// How many items are compared for a seat. Comparing them all would take quadratic time.
const candidates_per_seat = 32

// Deals in rounds, in which every item gets one seat. No item can then get two seats ahead of
// another.
pub fn build(shape: Shape, edit rng: Rng) -> Layout {
  claim has_shape(shape, result) and has_even_appearances(shape.item_count, result)
  claim never panics except [Tally.add, meetings_with]  // Those could only overflow.

  var layout = Layout(), tally = Tally(shape)
  var waiting = List<Size>()
  spec var rounds = 0
  for dealt in 0..shape.panel_count {
    invariant layout.size == dealt and every done in layout { is_panel(shape, done) }
    invariant are_different_items(shape, waiting)

    // Each round that has begun has seated each item, or has it waiting.
    invariant every a: Size {
      a >= shape.item_count or appearances(layout, a) + Int(waiting.has(a)) == rounds
    }

    var panel = List<Size>()

    // If a round ends partway through a panel, its members join the next round after that panel.
    var late = List<Size>()
    while panel.size < shape.panel_size {
      invariant are_different_items(shape, panel)
      invariant are_different_items(shape, waiting)
      invariant has_no_repeats(late) and every a in late { panel.has(a) }
      invariant every a in waiting { not panel.has(a) }
      invariant late.is_empty()
        or every a: Size { a >= shape.item_count or panel.has(a) or waiting.has(a) }
      invariant every a: Size {
        a >= shape.item_count
          or appearances(layout, a) + Int(panel.has(a)) + Int(waiting.has(a)) + Int(late.has(a))
            == rounds
      }

      if waiting.is_empty() {
        waiting = shape.items_except(panel)
        late = copy panel
        spec rounds += 1
      }

      panel.push(take_least_met(edit waiting, panel, tally, edit rng))
    }

    waiting.append(late)
    tally.add_panel(panel)
    layout.push(panel)
  }

  layout
}

// Draws some of the waiting items, and removes the one that has met the panel's members least.
fn take_least_met(edit waiting: List<Size>, panel: [Size], tally: Tally, edit rng: Rng) -> Size {
  proved require has_no_repeats(waiting),
    not waiting.is_empty(),
    every a in waiting { not panel.has(a) }
  claim has_no_repeats(waiting) and (old waiting).has(result)
  claim every a: Size { waiting.has(a) == (a != result and (old waiting).has(a)) }

  var best: Size = 0, fewest = Int.max_value()
  for at in 0..min(waiting.size, candidates_per_seat) {
    invariant has_no_repeats(waiting)
    invariant every a: Size { waiting.has(a) == (old waiting).has(a) }

    waiting.swap(at, rng.between(at, waiting.size - 1))
    meetings = meetings_with(panel, waiting[at], tally)
    if meetings < fewest { (best, fewest) = (at, meetings) }
    if fewest == 0 { break }
  }

  waiting.swap_remove(best)
}

pub inline fn meetings_with(panel: [Size], item: Size, tally: Tally) -> Int {
  proved require not panel.has(item)

  var total = 0
  for member in panel { total += tally.get(member, item) }
  total
}

spec fn are_different_items(shape: Shape, list: [Size]) -> Bool {
  has_no_repeats(list) and every item in list { item < shape.item_count }
}
