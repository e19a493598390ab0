// Counts extra appearances over 1,000 seeds at the usual effort, which takes about four minutes.
// The gate doesn't run it, so use `stet build slow/draws.stet` and run what that builds.
import ../core/shape { Shape }
import ../test/support/contests { bans_where, extras }
import ../test/support/scripts { check }

// Each team has ten items and as many judges as the others, who can't hold its items.
fn check_teams(teams: Size, panel_size: Int, judges: Size, low: Int, high: Int) {
  shape = Shape(10 * teams, panel_size, teams * judges)
  counts = extras(shape, bans_where(shape, (panel, item) => item / 10 == panel / judges))
  Console.print("{teams} teams: {counts}")
  check(counts.all(count => low <= count <= high), "{low} to {high} for each")
}

fn main() {
  check_teams(3, 4, 11, 320, 480)
  check_teams(4, 8, 6, 730, 870)
}
