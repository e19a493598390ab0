// Builds panels one seat at a time, giving each seat to an item that has seldom met the others
// there.
import random { Rng }
import ../core/shape { Shape }
import ../core/tally { Layout, Tally }

// How many items are compared for a seat. Comparing them all would take quadratic time.
const candidates_per_seat = 32

// Deals in rounds, in which every item gets one seat. No item can then get two seats ahead of
// another.
pub fn build(shape: Shape, edit rng: Rng) -> Layout {
  var layout = Layout(), tally = Tally(shape)
  var waiting = List<Size>()
  for _ in 0..shape.panel_count {
    var panel = List<Size>()

    // If a round ends partway through a panel, its members join the next round after that panel.
    var late = List<Size>()
    while panel.size < shape.panel_size {
      if waiting.is_empty() {
        waiting = shape.items().filter(item => not panel.has(item))
        late = copy panel
      }

      panel.push(take_least_met(edit waiting, panel, tally, edit rng))
    }

    waiting.append(late)
    tally.add_panel(panel)
    layout.push(panel)
  }

  layout
}

// Draws some of the waiting items, and removes the one that has met the panel's members least.
fn take_least_met(edit waiting: List<Size>, panel: [Size], tally: Tally, edit rng: Rng) -> Size {
  var best: Size = 0, fewest = Int.max_value()
  for at in 0..min(waiting.size, candidates_per_seat) {
    waiting.swap(at, rng.between(at, waiting.size - 1))
    meetings = panel.sum(member => tally.get(member, waiting[at]))
    if meetings < fewest { (best, fewest) = (at, meetings) }
    if fewest == 0 { break }
  }

  waiting.swap_remove(best)
}
