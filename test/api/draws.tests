// Who gets an extra appearance, over many seeds.
import random { Rng }
import ../../core/bans { Ban }
import ../../core/numbering { numbers_from }
import ../../core/shape { Shape }
import ../support/contests { bans_where, dealt, extras }
import ../support/model

test "items with the same conflicts are judged about equally often" {
  (shape, half) = (Shape(100, 5, 16), each(0, 1))
  listed = bans_where(shape, (panel, item) => panel <= 8 and item / 50 == half)
  counts = extras(shape, listed)[50 * half..50 * half + 50].sorted()
  expect counts[49] - counts[0] <= 130
}

// slow/draws.stet tries these at the usual effort, which takes minutes.
test "teams that are alike get as many extra appearances" {
  (shape, judges, low, high) =
    each((Shape(40, 8, 24), 6, 730, 870), (Shape(30, 4, 33), 11, 320, 480))
  listed = bans_where(shape, (panel, item) => item / 10 == panel / judges)
  expect extras(shape, listed, effort: 0).all(count => low <= count <= high)
}

// The shapes are searched for, cut down, added to and too small to connect their items. Two counts
// of the same chance differ by 22 at most in the standard deviation, so 110 is five of those.
test "no order of the items or the judges changes an item's chance" {
  shape = each(
    Shape(12, 2, 4),
    Shape(11, 2, 7),
    Shape(13, 3, 5),
    Shape(10, 3, 5),
    Shape(14, 4, 9),
    Shape(8, 5, 6),
    Shape(7, 3, 6),
    Shape(7, 3, 8),
    Shape(9, 3, 7),
    Shape(9, 3, 14),
  )
  var rng = random.new(each(0..3))
  listed = hard_bans(shape, edit rng)
  before = extras(shape, listed, effort: 0)

  // Item i moves to items[i], and judge j to judges[j].
  var items = shape.items().reversed()
  var judges = numbers_from(0, shape.panel_count).reversed()
  for _ in 0..2 {
    moved = listed.map(ban => Ban { panel: judges[ban.panel], item: items[ban.item] })
    after = extras(shape, moved, effort: 0)
    for item, count in before { expect (after[items[item]] - count).abs() <= 110 }

    rng.shuffle(edit items)
    rng.shuffle(edit judges)
  }
}

// Draws bans that can be kept, and for which most plain designs have to be adjusted.
fn hard_bans(shape: Shape, edit rng: Rng) -> List<Ban> {
  loop {
    listed = model.draw_bans(shape, edit rng)
    if not model.can_be_kept(shape, listed) { continue }
    designs = List.filled_by(10, seed => dealt(shape, listed, seed, effort: 0))
    if designs.count(design => design.method is :adjusted(_)) > 5 { return listed }
  }
}
