// Times designs with many more panels than items, and a few conflicts for each that are hard to
// keep.
import panels { Conflict, Design }
import random

// Five conflicts for each panel, from the ticket's generator.
fn five_each(item_count: Size, panel_count: Size) -> List<Conflict<Int>> {
  var x = 1, conflicts = List<Conflict<Int>>()
  for panel in 0..panel_count {
    for _ in 0..5 {
      x = x * 48_271 % 2_147_483_647
      conflicts.push(Conflict { panel, item: x % item_count })
    }
  }

  conflicts
}

// Each of these takes a second or two.
fn dealt(
  item_count: Size,
  panel_size: Int,
  panel_count: Int,
  conflicts: [Conflict<Int>],
  seed: Int = 0,
) -> Design<Int> {
  start = Clock.monotonic()
  items = List.filled_by(item_count, item => item)
  design = panels.deal(items, panel_size, panel_count, seed, 0, conflicts)
  took = Clock.monotonic() - start
  Console.print("{item_count} items, {panel_count} panels of {panel_size}: {took}")
  check(took < 10s, "a few conflicts for each panel to take under ten seconds")
  check(conflicts.all(each => not design.panels[each.panel].has(each.item)), "no broken conflict")

  turns = items.map(item => design.panels.count(panel => panel.has(item))).sorted()
  check(turns[item_count - 1] - turns[0] <= 1, "appearances to differ by at most one")
  design
}

fn check(holds: Bool, expectation: Str) {
  if not holds { panic("expected {expectation}") }
}

// Tries each way in which a few conflicts can fall: at random, on the same items for a whole run of
// judges, and so that some order of the plain design keeps them, however few do.
fn check_patterns(item_count: Size, panel_size: Int, panel_count: Size, per_panel: Size) {
  var rng = random.new(0), items = List.filled_by(item_count, item => item)
  var shuffled = panels.deal(items, panel_size, panel_count, effort: 0).panels
  rng.shuffle(edit shuffled)

  var scattered = List<Conflict<Int>>(), in_runs = List<Conflict<Int>>()
  var planted = List<Conflict<Int>>()
  for panel, held in shuffled {
    first = panel * 8 / panel_count * per_panel
    left_out = items.filter(item => not held.has(item))
    scattered.append(rng.sample(items, per_panel).map(item => Conflict { panel, item }))
    in_runs.append(items[first..first + per_panel].map(item => Conflict { panel, item }))
    planted.append(rng.sample(left_out, per_panel).map(item => Conflict { panel, item }))
  }

  _ = dealt(item_count, panel_size, panel_count, scattered)
  _ = dealt(item_count, panel_size, panel_count, in_runs)
  reordered = dealt(item_count, panel_size, panel_count, planted)
  check(reordered.panels.sorted() == shuffled.sorted(), "the plain design's panels")
}

// Four of nine items are allowed in just enough panels, so that most of their seats have to be
// relayed by way of each other.
fn check_confined(panel_count: Size, seeds: Size) {
  var conflicts = List<Conflict<Int>>()
  for panel in panel_count * 4 / 9..panel_count {
    for item in 0..4 { conflicts.push(Conflict { panel, item }) }
  }

  for seed in 0..seeds { _ = dealt(9, 3, panel_count, conflicts, seed) }
}

fn main() {
  check_confined(216_000, seeds: 4)
  check_confined(108_000, seeds: 10)
  check_patterns(57, 49, 22_800, 4)
  check_patterns(57, 49, 22_800, 6)
  check_patterns(49, 42, 28_000, 5)
  check_patterns(100, 80, 5_000, 6)
  check_patterns(60, 30, 20_000, 7)
  check_patterns(57, 8, 114_000, 5)
  check_patterns(1_000, 8, 30_000, 8)
  _ = dealt(57, 49, 22_800, five_each(57, 22_800))
  _ = dealt(60, 50, 20_000, five_each(60, 20_000))
}
