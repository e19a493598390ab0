// Contests whose conflicts make it hard to connect every item.
import panels { Conflict, Design, deal }
import ../core/plain
import ../core/shape { Shape }

fn dealt_where(
  shape: Shape,
  seed: Int,
  is_allowed: fn(Int, Int) -> Bool,
  effort: u32 = 100,
) -> Design<Size> {
  var conflicts = List<Conflict<Size>>()
  for panel in 0..shape.panel_count {
    for item in shape.items() {
      if not is_allowed(panel, item) { conflicts.push(Conflict { panel, item }) }
    }
  }

  design = deal(shape.items(), shape.panel_size, shape.panel_count, seed, effort, conflicts)
  expect plain.is_fair(shape, design.panels)
  expect conflicts.all(each => not design.panels[each.panel].has(each.item))
  design
}

test "five categories are connected by one judge from each who may cross" {
  (shape, items, judges) = each((Shape(90, 4, 30), 18, 6), (Shape(100, 5, 25), 20, 5))
  for seed in 0..100 {
    design = dealt_where(
      shape,
      seed,
      (panel, item) => item / items == panel / judges or panel % judges == 0,
    )
    expect design.unconnected().is_empty()
  }
}
