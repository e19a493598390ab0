// Items, panels and the places in a panel are all numbered by their positions, from 0. When an item
// is withdrawn, each later one moves down a position. `gone` is the position that it had.
import ./problem { Problem }
import ./rules { has_no_repeats, is_increasing }

pub fn numbers_from(first: Size, count: Size) -> List<Size> {
  claim result.size == count and every at, item in result { item == first + at }
  claim every a: Size { result.has(a) == (first <= a < first + count) }

  List.filled_by(count, at => Size(first + at))
}

// The new positions of the items that remain, in the same order.
pub fn remaining(items: [Size], gone: Size) -> List<Size> {
  claim every item in result { items.has(old_position(item, gone)) }
  claim every item in items { item == gone or result.has(new_position(item, gone)) }
  claim if is_increasing(items) { is_increasing(result) }
  claim if has_no_repeats(items) {
    has_no_repeats(result) and result.size == items.size - Int(items.has(gone))
  }

  items.filter(item => item != gone).map(item => new_position(item, gone))
}

// A caller who's refused never gets the remaining items, and can only look them up among the old.
pub fn with_old_positions(problem: Problem, gone: Size) -> Problem {
  match problem {
    :restricted_item(item) => :restricted_item(old_position(item, gone))
    :under_shares(items) => :under_shares(items.map(item => old_position(item, gone)))
    :over_shares(items) => :over_shares(items.map(item => old_position(item, gone)))
    else => problem
  }
}

pub fn old_position(item: Size, gone: Size) -> Size {
  if item >= gone { item + 1 } else { item }
}

fn new_position(item: Size, gone: Size) -> Size {
  if item > gone { item - 1 } else { item }
}

pub proof fn one_is_left_out<T: Key>(items: [T], gone: Size, rest: [T]) {
  require has_no_repeats(items), gone < items.size, items.size <= 1 << 32
  require rest == items.filter(item => item != items[gone])
  claim rest.size == items.size - 1 and has_no_repeats(rest) and not rest.has(items[gone])
  claim every at in 0..rest.size { rest[at] == items[old_position(at, gone)] }
}
