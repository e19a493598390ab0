// What the scripts use in place of `expect` and reports.tests, which a built program can't.
import panels { Design }
import ../../core/bans { Ban }
import ../../core/shape { Shape }
import ./contests { dealt }

pub fn check(holds: Bool, expectation: Str) {
  if not holds { panic("expected {expectation}") }
}

// Prints how long the deal took, and checks its conflicts and its appearances.
pub fn timed_deal(
  shape: Shape,
  listed: [Ban] = [],
  seed: Int = 0,
  effort: u32 = 100,
  time_limit: Duration? = none,
) -> Design<Size> {
  start = Clock.monotonic()
  design = dealt(shape, listed, seed, effort)
  took = Clock.monotonic() - start
  numbers = "{shape.item_count} items, {shape.panel_count} panels of {shape.panel_size}"
  Console.print("{numbers}, {listed.size} conflicts: {took}")
  if time_limit is some(limit) { check(took < limit, "that to take under {limit}") }
  check(listed.all(ban => not design.panels[ban.panel].has(ban.item)), "no broken conflict")

  var turns = List.filled(shape.item_count, 0)
  for item in design.panels.flat_map(panel => panel) { turns[item] += 1 }
  turns.sort()
  check(turns[turns.size - 1] - turns[0] <= 1, "appearances to differ by at most one")
  design
}
