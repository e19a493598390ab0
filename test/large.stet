// Deals large designs, which take too long in an ordinary test.
import panels { Design }
import ../core/shape { Shape }
import ./support/contests { bans_by_panel }
import ./support/scripts { check, timed_deal }

// `banned` gives a panel's conflicts. Without them, these designs take under a second, and a way of
// keeping them that took quadratic time would take minutes.
fn deal_around(shape: Shape, banned: fn(Size) -> List<Size>) -> Design<Size> {
  timed_deal(shape, bans_by_panel(shape, banned), time_limit: 60s)
}

fn withdrawn(design: Design<Size>, item: Size) -> Design<Size> {
  start = Clock.monotonic()
  after = design.withdraw(item)
  took = Clock.monotonic() - start
  Console.print("  item {item} withdrew, changing {changed_panels(design, after)} panels: {took}")
  check(took < 10s, "a withdrawal to take seconds at most")
  after
}

fn changed_panels(before: Design<Size>, after: Design<Size>) -> Int {
  var changed = 0
  for at, panel in before.panels { changed += Int(panel != after.panels[at]) }
  changed
}

// Counts the pairs and follows the chains again, from the panels alone.
fn check_report(design: Design<Size>) {
  end = design.items[design.items.size - 1] + 1
  var counts = Map<(Size, Size), Int>(), neighbors = List.filled(end, List<Size>())
  for panel in design.panels {
    for a in panel {
      neighbors[a].extend(panel)
      for b in panel {
        if a < b { counts.increment((a, b)) }
      }
    }
  }

  listed = design.pairs().map(pair => ((pair.first, pair.second), pair.count))
  check(
    listed == counts.map((pair, count) => (pair, count)).sorted(),
    "the panels' own pair counts",
  )

  var groups = List<List<Size>>(), is_reached = List.filled(end, false)
  for start in design.items {
    var group = List<Size>(), waiting: List<Size> = [start]
    while waiting.pop() is some(item) {
      if is_reached[item] { continue }
      is_reached[item] = true
      group.push(item)
      waiting.extend(neighbors[item])
    }

    if not group.is_empty() { groups.push(group.sorted()) }
  }

  groups.sort_by(group => (-group.size, group[0]))
  check(design.groups == groups, "the groups that chains connect")
  check(design.unconnected() == groups[1..].flat_map(group => group), "the rest to be unconnected")
}

fn check_conflicts() {
  peers = deal_around(Shape(100_000, 5, 100_000), panel => [panel])
  check(
    peers.pairs().size == 1_000_000 and peers.groups.size == 1,
    "peers to meet once, in one group",
  )
  check(peers.method == :search, "the plain design's method")
  check(
    deal_around(Shape(4_161, 65, 4_161), panel => [panel]).balance == :perfect(1),
    "a reordered plane",
  )
  check(
    deal_around(Shape(7, 3, 700_000), panel => [panel / 100_000]).balance == :perfect(100_000),
    "many panels of few items to be reordered",
  )

  apart =
    deal_around(Shape(100_000, 5, 100_000), panel => if panel < 5 { [] } else { [0, 1, 2, 3, 4] })
  check_report(apart)
  check(
    apart.unconnected() == [0, 1, 2, 3, 4],
    "just the five that fill their panels to be cut off",
  )
  check(apart.pairs().size == 999_960, "no other pair to meet twice")

  // Items 0 and 1 are forced into the same 499 panels.
  triples =
    deal_around(Shape(999, 3, 166_167), panel => if panel < 499 { [] } else { [0, 1, panel % 999] })
  check(triples.method == :adjusted(:triple_system), "an adjusted triple system")
  check(triples.pairs().size >= 498_501 * 99 / 100, "most of it to be kept")

  halves = deal_around(Shape(4, 2, 600_000), panel => [panel / 300_000])
  check(
    halves.pairs().size == 4 and halves.groups.size == 1,
    "items 0 and 1 to be linked by the rest",
  )
}

fn check_withdrawals() {
  before = timed_deal(Shape(100_000, 5, 100_000))
  after = withdrawn(before, 0)
  check_report(after)
  check(changed_panels(before, after) == 5, "five panels to change")
  check(
    after.pairs().size == 1_000_000 and after.groups.size == 1,
    "the rest to meet once, in one group",
  )

  many = timed_deal(Shape(7, 3, 700_000))
  check(changed_panels(many, withdrawn(many, 0)) == 300_000, "only the item's panels to change")

  // One chain runs through all of these, and the first choice of stand-ins splits it half the time.
  chain = timed_deal(Shape(200_000, 2, 199_999))
  for item in 0..6 {
    mended = withdrawn(chain, item)
    check(mended.groups.size == 1, "the chain to be mended")
    check(changed_panels(chain, mended) <= 2, "only the item's panels to change")
  }

  // Nearly a million items tie to stand in, and each has a thousand others to be compared with.
  few = timed_deal(Shape(1_048_576, 1_024, 3))
  check(changed_panels(few, withdrawn(few, few.panels[0][0])) == 1, "one panel to change")

  // Item 1 may stand in nowhere, so all 50,000 of its new seats have to come from other panels.
  free = timed_deal(Shape(4, 2, 300_000))
  barred = deal_around(
    Shape(4, 2, 300_000),
    panel => if free.panels[panel].has(0) and not free.panels[panel].has(1) { [1] } else { [] },
  )
  check(
    changed_panels(barred, withdrawn(barred, 0)) == 200_000,
    "no more panels to change than must",
  )
}

fn main() {
  sparse = timed_deal(Shape(200_000, 5, 200_000))
  check(sparse.pairs().size == 2_000_000, "no pair to meet twice")
  check(sparse.unconnected().is_empty(), "every item to be connected")

  check(timed_deal(Shape(200_000, 2, 199_999)).groups.size == 1, "one chain through every item")
  check(
    timed_deal(Shape(1_000_000, 3, 1)).unconnected().size == 999_997,
    "the unused items to be reported",
  )
  check(
    timed_deal(Shape(1_000, 8, 10_000)).pairs().all(pair => pair.count <= 2),
    "no pair to meet three times",
  )

  split = timed_deal(Shape(100_000, 3, 45_000))
  check_report(split)
  check(split.groups.size == 10_000, "as few groups as the panels allow")
  check(split.groups[0].size == 70_003, "as large a group as the panels allow")
  check_report(timed_deal(Shape(100_000, 4, 20_000)))
  check_report(timed_deal(Shape(500, 6, 3_000)))

  check(timed_deal(Shape(999, 3, 166_167)).balance == :perfect(1), "a triple system")
  check(timed_deal(Shape(4_161, 65, 4_161)).balance == :perfect(1), "a projective plane")
  check(timed_deal(Shape(2_401, 49, 2_450)).balance == :perfect(1), "an affine plane")

  check(timed_deal(Shape(999, 3, 166_166)).pairs().size == 498_498, "one panel's pairs to be unmet")
  check(timed_deal(Shape(999, 3, 166_168)).pairs().size == 498_501, "every pair to meet")
  check_report(timed_deal(Shape(183, 14, 200)))

  // The whole of this plane would have a billion seats.
  few = timed_deal(Shape(1_048_576, 1_024, 3))
  check(few.method == :cut_down(:affine_plane), "part of a plane")
  check(few.pairs().size == 3 * 523_776, "no pair to meet twice")

  check_conflicts()
  check_withdrawals()
}
