// The design that has every possible panel once. With panels of two, it's a round robin.
import ../core/necessity { appearances_add_up }
import ../core/rules { appearances, are_panels, is_regular }
import ../core/shape { Shape }
import ../core/tally { Layout }

part proofs/combinations

// The number of ways to choose k of n things, by Pascal's triangle.
pub spec fn choose(n: Int, k: Int) -> Int {
  decreases max(n, 0)
  claim if 0 <= k <= n { result >= 1 } else { result == 0 }

  if k < 0 or k > n { 0 } else if k == 0 { 1 } else { choose(n - 1, k - 1) + choose(n - 1, k) }
}

// Whether the panel count is a multiple of the number of possible panels.
pub fn fits(shape: Shape) -> Bool {
  claim if result {
    shape.panel_count % choose(shape.item_count, shape.panel_size) == 0
  }

  var possible: i128 = 1
  for chosen in 0..min(shape.panel_size, shape.item_count - shape.panel_size) {
    invariant possible == choose(shape.item_count, chosen)

    proof choose_one_more(shape.item_count, chosen)
    possible = possible * (shape.item_count - chosen) / (chosen + 1)

    // The count only grows from here, and would soon overflow.
    if possible > shape.panel_count { return false }
  }

  proof choose_the_rest(shape.item_count, shape.panel_size)
  shape.panel_count % possible == 0
}

pub fn build(item_count: Size, panel_size: Size) -> Layout {
  spec turns = choose(item_count - 1, panel_size - 1)

  proved require panel_size <= item_count
  claim is_regular(item_count, panel_size, turns, result)

  var layout = Layout(), panel = List.filled(panel_size, Size(0))
  line_up(edit panel, 0, 0, item_count)
  loop {
    invariant panel.size == panel_size and is_rising(panel, item_count)
    invariant every a: Size {
      a >= item_count
        or appearances(layout, a)
            + Int(panel.has(a))
            + later_turns(a, panel, panel_size, item_count)
          == turns
    }

    decreases item_count * turns - panel_size * layout.size

    layout.push(panel)
    proof seats_are_limited(item_count, panel_size, turns, layout)

    // Advance the last item that has room to, and line the rest up behind it.
    var end = panel_size
    while end > 0 and panel[end - 1] == item_count - panel_size + end - 1 {
      invariant every a: Size {
        a >= item_count
          or later_turns(a, panel[..end], panel_size, item_count)
            == later_turns(a, panel, panel_size, item_count)
      }

      end -= 1
    }

    if end == 0 { return layout }
    line_up(edit panel, end - 1, panel[end - 1] + 1, item_count)
  }
}

// Fills the places from `start` on with the items from `first` on.
fn line_up(edit panel: List<Size>, start: Size, first: Size, item_count: Size) {
  require start <= panel.size, first + panel.size - start <= item_count
  claim panel.size == old panel.size
  claim every place, item in panel {
    item == if place < start { (old panel)[place] } else { first + place - start }
  }

  claim every a: Size {
    a >= item_count
      or Int(panel.has(a)) + later_turns(a, panel, panel.size, item_count)
        == turns_from(a, (old panel)[..start], first, panel.size, item_count)
  }

  for place in start..panel.size {
    invariant every a: Size {
      a >= item_count
        or turns_from(a, panel[..place], first + place - start, panel.size, item_count)
          == turns_from(a, (old panel)[..start], first, panel.size, item_count)
    }

    panel[place] = first + place - start
  }
}
