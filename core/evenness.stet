// Measures how even a design's pair counts are.
import ./rules { has_shape }
import ./shape { Shape }
import ./tally { Layout, Tally }

// The sum of the squared pair counts. Of two designs, the more even has the smaller sum.
pub fn squared_counts(shape: Shape, layout: Layout) -> i128 {
  proved require has_shape(shape, layout)

  // A pair that meets n times is visited n times, which adds up to n squared.
  tally = Tally.of(shape, layout)
  var total: i128 = 0
  for panel in layout {
    for place, item in panel {
      for at in 0..place { total += tally.get(panel[at], item) }
    }
  }

  total
}

// The sum when the pair counts differ by at most one. Any other counts give a larger one.
pub fn least_squared_counts(shape: Shape) -> i128 {
  share = i128(shape.meeting_count() / shape.pair_count())
  pairs_with_more = shape.meeting_count() % shape.pair_count()
  shape.pair_count() * share * share + pairs_with_more * (2 * share + 1)
}
