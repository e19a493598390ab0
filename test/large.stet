// Deals large designs, which take too long in an ordinary test.
import panels { Design }

fn dealt(item_count: Size, panel_size: Int, panel_count: Int) -> Design<Int> {
  start = Clock.monotonic()
  design = panels.deal(List.filled_by(item_count, item => item), panel_size, panel_count)
  Console.print(
    "{item_count} items, {panel_count} panels of {panel_size}: {Clock.monotonic() - start}"
  )
  design
}

fn check(holds: Bool, expectation: Str) {
  if not holds { panic("expected {expectation}") }
}

fn main() {
  sparse = dealt(200_000, 5, 200_000)
  check(sparse.pairs().size == 2_000_000, "no pair to meet twice")
  check(sparse.unconnected().is_empty(), "every item to be connected")

  check(dealt(200_000, 2, 199_999).groups.size == 1, "one chain through every item")
  check(dealt(1_000_000, 3, 1).unconnected().size == 999_997, "the unused items to be reported")
  check(dealt(1_000, 8, 10_000).pairs().all(pair => pair.count <= 2), "no pair to meet three times")

  check(dealt(999, 3, 166_167).balance == :perfect(1), "a triple system")
  check(dealt(4_161, 65, 4_161).balance == :perfect(1), "a projective plane")
  check(dealt(2_401, 49, 2_450).balance == :perfect(1), "an affine plane")
}
