// Times designs with many more panels than items, and a few conflicts for each that are hard to
// keep.
import panels { Design }
import random
import ../core/bans { Ban }
import ../core/shape { Shape }
import ./support/contests { bans_by_panel, bans_where, dealt, fingerprint }
import ./support/scripts { check, timed_deal }

// Five conflicts for each panel, drawn by the MINSTD generator from a seed of 1.
fn five_each(shape: Shape) -> List<Ban> {
  var x = 1
  bans_by_panel(shape, _ => List.filled_by(5, _ => {
    x = x * 48_271 % 2_147_483_647
    Size(x % shape.item_count)
  }))
}

// Each of these takes a second or two.
fn quick_deal(shape: Shape, listed: [Ban], seed: Int = 0) -> Design<Size> {
  timed_deal(shape, listed, seed, effort: 0, time_limit: 10s)
}

// Tries each way in which a few conflicts can fall: at random, on the same items for a whole run of
// judges, and so that some order of the plain design keeps them, however few do.
fn check_patterns(shape: Shape, per_panel: Size) {
  items = shape.items()
  var rng = random.new(0), shuffled = dealt(shape, effort: 0).panels
  rng.shuffle(edit shuffled)

  var scattered = List<List<Size>>(), in_runs = List<List<Size>>(), planted = List<List<Size>>()
  for panel, held in shuffled {
    first = panel * 8 / shape.panel_count * per_panel
    scattered.push(rng.sample(items, per_panel))
    in_runs.push(items[first..first + per_panel])
    planted.push(rng.sample(items.filter(item => not held.has(item)), per_panel))
  }

  _ = quick_deal(shape, bans_by_panel(shape, panel => scattered[panel]))
  _ = quick_deal(shape, bans_by_panel(shape, panel => in_runs[panel]))
  reordered = quick_deal(shape, bans_by_panel(shape, panel => planted[panel]))
  check(reordered.panels.sorted() == shuffled.sorted(), "the plain design's panels")
}

// Four of nine items are allowed in just enough panels, so that most of their seats have to be
// relayed by way of each other.
fn confined(panel_count: Size, seed: Int) -> Design<Size> {
  shape = Shape(9, 3, panel_count)
  listed = bans_where(shape, (panel, item) => panel >= panel_count * 4 / 9 and item < 4)
  quick_deal(shape, listed, seed)
}

// These are too large for api/answers.tests.
fn check_answers() {
  shape = Shape(57, 49, 22_800)
  full = quick_deal(shape, five_each(shape))
  method = "the complement of a projective plane, adjusted for conflicts"
  check("{full.method}" == method, method)
  check(fingerprint(full.panels) == 673906604, "the same seats as ever, with five conflicts each")

  apart = confined(108_000, 0)
  check(apart.unconnected() == [0, 1, 2, 3], "just the confined items to be unconnected")
  check(fingerprint(apart.panels) == 901813290, "the same seats as ever, with confined items")

  // The relays among these stand-ins take long enough that a rota could be drawn again.
  long = Shape(14, 3, 30_000)
  listed = bans_by_panel(long, panel => if panel < 15_000 { [] } else { [2, 3, 9, 11] })
  after = quick_deal(long, listed).withdraw(0)
  check(fingerprint(after.panels) == 252940892, "the same stand-ins as ever")
}

fn main() {
  for seed in 0..4 { _ = confined(216_000, seed) }
  for seed in 1..10 { _ = confined(108_000, seed) }
  check_patterns(Shape(57, 49, 22_800), 4)
  check_patterns(Shape(57, 49, 22_800), 6)
  check_patterns(Shape(49, 42, 28_000), 5)
  check_patterns(Shape(100, 80, 5_000), 6)
  check_patterns(Shape(60, 30, 20_000), 7)
  check_patterns(Shape(57, 8, 114_000), 5)
  check_patterns(Shape(1_000, 8, 30_000), 8)
  searched = Shape(60, 50, 20_000)
  _ = quick_deal(searched, five_each(searched))
  check_answers()
}
