// Judges finished panels, whichever way they were made. Nothing here trusts the code that made
// them.
import ./counting { Obstacle, is_true_of }
import ./necessity { meets_conditions }
import ./rules {
  all_pairs_share, appearances, has_even_appearances, has_no_repeats, has_shape, is_panel,
}
import ./shape { Shape }
import ./tally { Layout, Tally }

pub type Balance =
  | perfect(Int)  // Every pair shares this many panels.
  | impossible(Obstacle)  // No design with these numbers is perfectly balanced.
  | not_found  // The counting conditions are met, so a perfect design may or may not exist.

Balance is Shown {
  fn text(self) -> Text {
    match self {
      :perfect(count) =>
        "perfectly balanced: every pair shares {count.with_noun("panel", "panels")}"
      :impossible(obstacle) => "perfect balance is impossible: {obstacle}"
      :not_found => "no perfectly balanced design was found, though one may exist"
    }
  }
}

// Whether the panels have this shape, repeat no item, and give the items nearly equal turns.
pub fn is_fair(shape: Shape, layout: Layout) -> Bool {
  claim if result {
    has_shape(shape, layout) and has_even_appearances(shape.item_count, layout)
  }

  if layout.size != shape.panel_count { return false }
  var turns = List.filled(shape.item_count, 0), latest_panel = List.filled(shape.item_count, -1)
  for at, panel in layout {
    invariant every a in 0..shape.item_count { turns[a] == appearances(layout[..at], Size(a)) }

    if panel.size != shape.panel_size { return false }
    for place, item in panel {
      invariant has_no_repeats(panel[..place])
      invariant every seated in panel[..place] {
        seated < shape.item_count and latest_panel[seated] == at
      }

      invariant every a in 0..shape.item_count {
        turns[a] == appearances(layout[..at], Size(a)) + Int(panel[..place].has(Size(a)))
      }

      if item >= shape.item_count or latest_panel[item] == at { return false }
      latest_panel[item] = at
      turns[item] += 1
    }
  }

  fewest = shape.seat_count() / shape.item_count
  turns.all(count => fewest <= count <= fewest + 1)
}

pub fn judge(shape: Shape, layout: Layout, tally: Tally) -> Balance {
  proved require has_shape(shape, layout), tally.counts(layout)
  claim every count: Int {
    (result == :perfect(count)) == all_pairs_share(shape.item_count, layout, count)
  }

  claim if result is :impossible(obstacle) {
    not meets_conditions(shape.item_count, shape.panel_size, shape.panel_count)
      and is_true_of(obstacle, shape.item_count, shape.panel_size, shape.panel_count)
  }

  claim if result is :not_found {
    meets_conditions(shape.item_count, shape.panel_size, shape.panel_count)
  }

  // This pair has met, so in a sparse design the comparison soon ends at one that hasn't.
  count = tally.get(layout[0][0], layout[0][1])
  if is_level(tally, shape.item_count, count) { return :perfect(count) }
  if counting.find_obstacle(shape) is some(obstacle) { :impossible(obstacle) } else { :not_found }
}

fn is_level(tally: Tally, item_count: Size, count: Int) -> Bool {
  claim result == every b in 0..item_count {
    every a in 0..b { tally.get(a, b) == count }
  }

  for high in 0..item_count {
    for low in 0..high {
      if tally.get(low, high) != count { return false }
    }
  }

  true
}
