// Sets up contests for the tests and the scripts. The items are the numbers from 0, so each is its
// own position, and a conflict can be listed as a `Ban`.
import panels { Conflict, Design }
import ../../core/bans { Ban }
import ../../core/numbering { numbers_from }
import ../../core/shape { Shape }

// Lists the items that `banned` gives for each panel.
pub fn bans_by_panel(shape: Shape, banned: fn(Size) -> List<Size>) -> List<Ban> {
  numbers_from(0, shape.panel_count).flat_map(panel => block([panel], banned(panel)))
}

// Asks about each panel and item, so it's too slow for a large design.
pub fn bans_where(shape: Shape, is_banned: fn(Size, Size) -> Bool) -> List<Ban> {
  bans_by_panel(shape, panel => shape.items().filter(item => is_banned(panel, item)))
}

// None of the panels at these positions may hold any of these items.
pub fn block(positions: [Size], items: [Size]) -> List<Ban> {
  positions.flat_map(panel => items.map(item => Ban { panel, item }))
}

pub fn dealt(shape: Shape, listed: [Ban] = [], seed: Int = 0, effort: u32 = 100) -> Design<Size> {
  conflicts = listed.map(ban => Conflict { panel: ban.panel, item: ban.item })
  panels.deal(shape.items(), shape.panel_size, shape.panel_count, seed, effort, conflicts)
}

// For each item, at how many of the seeds from 0 to 999 it gets an extra appearance.
pub fn extras(shape: Shape, listed: [Ban], effort: u32 = 100) -> List<Int> {
  var totals = List.filled(shape.item_count, -1_000 * shape.least_share())
  for seed in 0..1_000 {
    for panel in dealt(shape, listed, seed, effort).panels {
      for item in panel { totals[item] += 1 }
    }
  }

  totals
}

// Changes if any item takes another seat.
pub fn fingerprint(layout: [List<Size>]) -> Int {
  var print = 0
  for item in layout.flat_map(panel => panel) { print = (print * 1_009 + item) % 1_000_000_007 }
  print
}
