// Builds panels that are too few to connect every item, with as large a group as they can have.
import ../core/numbering { numbers_from }
import ../core/rules { appearances, has_even_appearances, has_shape, is_panel }
import ../core/shape { Shape }
import ../core/tally { Layout }

// Whether some items get a second seat, but too few do to link every panel. With no second seats,
// every panel is a group by itself however it's dealt.
pub fn fits(shape: Shape) -> Bool {
  0 < shape.seat_count() - shape.item_count < shape.panel_count - 1
}

// A second seat can link one more panel to a group, so all of them are spent on the first panel's.
// They go to the earliest items, which keeps the chains of comparisons short.
pub fn build(shape: Shape) -> Layout {
  proved require fits(shape)
  claim has_shape(shape, result) and has_even_appearances(shape.item_count, result)
  claim never panics

  second_seats = shape.seat_count() - shape.item_count
  var layout = Layout(), seated: Size = 0
  for dealt in 0..shape.panel_count {
    spec links = max(0, min(dealt - 1, second_seats))

    invariant layout.size == dealt and every done in layout { is_panel(shape, done) }
    invariant seated == dealt * shape.panel_size - links
    invariant every a: Size { appearances(layout, a) == Int(a < seated) + Int(a < links) }

    is_linked = 1 <= dealt <= second_seats
    newcomers = shape.panel_size - Int(is_linked)
    var panel = numbers_from(seated, newcomers)
    if is_linked { panel.push(dealt - 1) }
    seated += newcomers
    layout.push(panel)
  }

  layout
}
