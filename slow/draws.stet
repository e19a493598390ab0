// Counts extra appearances over 1,000 seeds at the usual effort, which takes about four minutes.
// The gate doesn't run it, so use `stet build slow/draws.stet` and run what that builds.
import panels { Conflict }

// Each team has ten items and as many judges as the others, who can't hold its items.
fn check_teams(teams: Size, panel_size: Int, judges: Size, low: Int, high: Int) {
  items = List.filled_by(10 * teams, item => item)
  var conflicts = List<Conflict<Int>>()
  for panel in 0..teams * judges {
    own = items.filter(item => item / 10 == panel / judges)
    conflicts.append(own.map(item => Conflict { panel, item }))
  }

  var fifths = List.filled(items.size, -4_000)
  for seed in 0..1_000 {
    for panel in panels.deal(items, panel_size, teams * judges, seed, conflicts: conflicts).panels {
      for item in panel { fifths[item] += 1 }
    }
  }

  Console.print("{teams} teams: {fifths}")
  if not fifths.all(count => low <= count <= high) { panic("expected {low} to {high} for each") }
}

fn main() {
  check_teams(3, 4, 11, 320, 480)
  check_teams(4, 8, 6, 730, 870)
}
