// When an item is withdrawn, each later one moves down a position. `gone` is the position that the
// withdrawn item had.
import ./shape { Problem }

// The new positions of the items that remain, in the same order.
pub fn remaining(items: [Size], gone: Size) -> List<Size> {
  items.filter(item => item != gone).map(item => new_position(item, gone))
}

// A caller who's refused never gets the remaining items, and can only look them up among the old.
pub fn with_old_positions(problem: Problem, gone: Size) -> Problem {
  match problem {
    :restricted_item(item) => :restricted_item(old_position(item, gone))
    :under_shares(items) => :under_shares(items.map(item => old_position(item, gone)))
    :over_shares(items) => :over_shares(items.map(item => old_position(item, gone)))
    else => problem
  }
}

fn old_position(item: Size, gone: Size) -> Size {
  if item >= gone { item + 1 } else { item }
}

fn new_position(item: Size, gone: Size) -> Size {
  if item > gone { item - 1 } else { item }
}
