// Times designs in which few of the panels fit each position, so that reordering them is hard.
import panels { Conflict, Design }

// Five conflicts for each panel, from the ticket's generator.
fn five_each(item_count: Size, panel_count: Size) -> List<Conflict<Int>> {
  var x = 1, conflicts = List<Conflict<Int>>()
  for panel in 0..panel_count {
    for _ in 0..5 {
      x = x * 48_271 % 2_147_483_647
      conflicts.push(Conflict { panel, item: x % item_count })
    }
  }

  conflicts
}

// Each of these takes a second or two.
fn dealt(
  item_count: Size,
  panel_size: Int,
  panel_count: Int,
  conflicts: [Conflict<Int>],
) -> Design<Int> {
  start = Clock.monotonic()
  items = List.filled_by(item_count, item => item)
  design = panels.deal(items, panel_size, panel_count, effort: 0, conflicts: conflicts)
  took = Clock.monotonic() - start
  Console.print("{item_count} items, {panel_count} panels of {panel_size}: {took}")
  check(took < 10s, "a few conflicts for each panel to take under ten seconds")
  check(conflicts.all(each => not design.panels[each.panel].has(each.item)), "no broken conflict")

  turns = items.map(item => design.panels.count(panel => panel.has(item))).sorted()
  check(turns[item_count - 1] - turns[0] <= 1, "appearances to differ by at most one")
  design
}

fn check(holds: Bool, expectation: Str) {
  if not holds { panic("expected {expectation}") }
}

fn main() {
  _ = dealt(57, 49, 22_800, five_each(57, 22_800))
  _ = dealt(60, 50, 20_000, five_each(60, 20_000))
}
