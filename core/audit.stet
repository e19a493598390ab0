// Judges finished panels, whichever way they were made. Nothing here trusts the code that made
// them.
import ./counting { Obstacle, is_true_of }
import ./necessity { appearances_add_up, meets_conditions }
import ./rules {
  all_pairs_share, appearances, has_even_appearances, has_no_repeats, has_shape, is_panel,
}
import ./shape { Shape }
import ./tally { Layout, Tally }

pub type Balance =
  | perfect(Int)  // Every pair shares this many panels.
  | impossible(Obstacle)  // No design with these numbers is perfectly balanced.
  | not_found  // The counting conditions are met, so a perfect design may or may not exist.

Balance is Shown {
  fn text(self) -> Text {
    match self {
      :perfect(count) =>
        "perfectly balanced: every pair shares {count.with_noun("panel", "panels")}"
      :impossible(obstacle) => "perfect balance is impossible: {obstacle}"
      :not_found => "no perfectly balanced design was found, though one may exist"
    }
  }
}

// Whether the panels have this shape, repeat no item, and give the items nearly equal turns.
pub fn is_fair(shape: Shape, layout: Layout) -> Bool {
  claim result == (has_shape(shape, layout) and has_even_appearances(shape.item_count, layout))
  claim never panics

  if layout.size != shape.panel_count { return false }
  var turns = List.filled(shape.item_count, 0), latest_panel = List.filled(shape.item_count, -1)
  for at, panel in layout {
    if panel.size != shape.panel_size { return false }
    for place, item in panel {
      invariant has_no_repeats(panel[..place])

      invariant every a in 0..shape.item_count {
        turns[a] == appearances(layout[..at], Size(a)) + Int(panel[..place].has(Size(a)))
      }

      invariant every a, latest in latest_panel {
        latest < at or (latest == at and panel[..place].has(a))
      }

      if item >= shape.item_count or latest_panel[item] == at { return false }
      latest_panel[item] = at
      turns[item] += 1
    }
  }

  fewest = shape.seat_count() / shape.item_count
  prove if has_even_appearances(shape.item_count, layout) {
    every a in 0..shape.item_count { fewest <= turns[a] <= fewest + 1 }
  } by {
    even_appearances_are_near_the_mean(shape, layout)
  }

  turns.all(count => fewest <= count <= fewest + 1)
}

proof fn even_appearances_are_near_the_mean(shape: Shape, layout: [List<Size>]) {
  require has_shape(shape, layout), has_even_appearances(shape.item_count, layout)
  claim every a in 0..shape.item_count {
    0 <= appearances(layout, Size(a)) - shape.seat_count() / shape.item_count <= 1
  } by {
    items = shape.items()
    ours = appearances(layout, Size(a))
    appearances_add_up(items, shape.panel_size, layout)

    // The upper bound isn't reached, since it would still hold if `a` appeared once more.
    sum_bounds(items, b => appearances(layout, b) + Int(b == a), ours - 1, ours + 1)
    sum_differs_at(items, a, b => appearances(layout, b), b => appearances(layout, b) + Int(b == a))
  }
}

pub spec fn is_balance_of(balance: Balance, shape: Shape, layout: [List<Size>]) -> Bool {
  (v, k, b) = (shape.item_count, shape.panel_size, shape.panel_count)
  (every count: Int {
    (balance == :perfect(count)) == all_pairs_share(v, layout, count)
  })
    and match balance {
      :perfect(_) => true
      :impossible(obstacle) => not meets_conditions(v, k, b) and is_true_of(obstacle, v, k, b)
      :not_found => meets_conditions(v, k, b)
    }
}

pub fn judge(shape: Shape, layout: Layout, tally: Tally) -> Balance {
  proved require has_shape(shape, layout), tally.counts(layout)
  claim is_balance_of(result, shape, layout)
  claim never panics

  // This pair has met, so in a sparse design the comparison soon ends at one that hasn't.
  count = tally.get(layout[0][0], layout[0][1])
  if is_level(tally, shape.item_count, count) { return :perfect(count) }
  if counting.find_obstacle(shape) is some(obstacle) { :impossible(obstacle) } else { :not_found }
}

fn is_level(tally: Tally, item_count: Size, count: Int) -> Bool {
  claim result == every b in 0..item_count {
    every a in 0..b { tally.get(a, b) == count }
  }

  for high in 0..item_count {
    for low in 0..high {
      if tally.get(low, high) != count { return false }
    }
  }

  true
}
