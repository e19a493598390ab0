// The design that has every possible panel once. With panels of two, it's a round robin.
import ../core/shape { Shape }
import ../core/tally { Layout }

// Whether the panel count is a multiple of the number of possible panels.
pub fn fits(shape: Shape) -> Bool {
  var possible: i128 = 1
  for chosen in 0..min(shape.panel_size, shape.item_count - shape.panel_size) {
    possible = possible * (shape.item_count - chosen) / (chosen + 1)

    // The count only grows from here, and would soon overflow.
    if possible > shape.panel_count { return false }
  }

  shape.panel_count % possible == 0
}

pub fn build(item_count: Size, panel_size: Size) -> Layout {
  var layout = Layout(), panel = List.filled_by(panel_size, item => Size(item))
  loop {
    layout.push(panel)

    // Advance the last item that has room to, and line the rest up behind it.
    var end = panel_size
    while end > 0 and panel[end - 1] == item_count - panel_size + end - 1 { end -= 1 }
    if end == 0 { return layout }
    panel[end - 1] += 1
    for place in end..panel_size { panel[place] = panel[place - 1] + 1 }
  }
}
