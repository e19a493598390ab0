// Compares all that a design says of itself with the slow model's answers.
import panels { Design, Pair }
import ../../core/bans { Ban }
import ../../core/shape { Shape }
import ./contests { dealt }
import ./model

pub fn checked_deal(
  shape: Shape,
  listed: [Ban] = [],
  seed: Int = 0,
  effort: u32 = 100,
) -> Design<Size> {
  design = dealt(shape, listed, seed, effort)
  expect design.items == shape.items()
  expect_true_report(design, shape, listed)
  design
}

// Checks all that has to hold of any design, however it was made.
pub fn expect_true_report(design: Design<Size>, shape: Shape, listed: [Ban]) {
  // The model knows the items by their positions, which a withdrawal changes.
  items = design.items
  layout = design.panels.map(panel => positions_in(items, panel))
  expect model.is_fair(shape, layout) and model.keeps(listed, design.panels)
  expect design.groups.map(group => positions_in(items, group)) == model.groups(items.size, layout)

  var pairs = List<Pair<Size>>(), counts = Set<Int>()
  for at, first in items {
    for second in items[at + 1..] {
      count = model.shared(design.panels, first, second)
      expect design.pair_count(first, second) == count and design.pair_count(second, first) == count
      counts.add(count)
      if count > 0 { pairs.push(Pair { first, second, count }) }
    }
  }

  expect design.pairs() == pairs

  obstacle = panels.find_obstacle(shape.item_count, shape.panel_size, shape.panel_count)
  match design.balance {
    :perfect(count) => expect counts.keys() == [count] and obstacle is none
    :impossible(reason) => expect counts.size > 1 and obstacle == reason
    :not_found => expect counts.size > 1 and obstacle is none
  }
}

pub fn positions_in(items: [Size], some_items: [Size]) -> List<Size> {
  some_items.map(item => items.find(item) else panic("item {item} isn't in the design"))
}
