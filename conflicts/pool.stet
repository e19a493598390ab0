// Hands out a design's panels, each to a position that allows all of its items.
import ../core/bans { Bans }
import ../core/rules { has_shape }
import ../core/shape { Shape }
import ../core/tally { Layout }

// What decides whether a panel fits a position. A panel is known by its index in `layout`.
pub type Fit { pub readonly layout: read Layout, bans: read Bans, ban_counts: List<Int> }
  claim every panel in @layout {
    every item in panel { item < @ban_counts.size }
  }

pub fn Fit.new(shape: Shape, layout: Layout, bans: Bans) -> Fit {
  proved require has_shape(shape, layout), bans.are_within(shape)

  Fit { layout, bans, ban_counts: bans.counts_by_item(shape) }
}

pub fn Fit.allows(self, panel: Size, position: Size) -> Bool {
  @bans.allows_all(position, @layout[panel])
}

// An item that keeps the panel out of the position. Of several, it's the most widely banned, which
// is the likeliest to keep it out of the next position too.
fn Fit.blocker(self, panel: Size, position: Size) -> Size? {
  var found: Size? = none
  for item in @layout[panel] {
    if @bans.allows(position, item) { continue }
    if found is some(other) and @ban_counts[other] >= @ban_counts[item] { continue }
    found = item
  }

  found
}

// The panels are in piles, by the items that they've been turned down for. A position that bans one
// of those skips the whole pile. Otherwise, with few items and many panels, every position would
// look at the same unwanted panels, which takes quadratic time.
pub type Pool { piles: Map<List<Size>, List<Size>> }

pub spec fn Pool.panel_count(self) -> Int {
  claim result >= 0

  @piles.values().sum(pile => pile.size)
}

pub spec fn Pool.is_within(self, panel_count: Int) -> Bool {
  every _, pile in @piles {
    every panel in pile { panel < panel_count }
  }
}

pub fn Pool.new(take panels: List<Size>) -> Pool {
  claim every count: Size {
    result.is_within(count) == every panel in old panels { panel < count }
  }

  Pool { piles: Map.of_pairs([(List<Size>(), panels)]) }
}

// Removes a panel that fits the position. It's none only if no panel in the pool does.
pub fn Pool.take_for(edit self, position: Size, fit: Fit) -> Size? {
  proved require @is_within(fit.layout.size)
  claim @is_within(fit.layout.size)
  claim if result is some(panel) { panel < fit.layout.size }
  claim @panel_count() == (old self).panel_count() - Int(result is not none)
  claim never panics
  claim terminates

  // Starting with the newest piles empties them, which keeps them few.
  for at in reverse 0..@piles.size {
    invariant at <= @piles.size and @is_within(fit.layout.size)
    invariant @panel_count() == (old self).panel_count()

    if not fit.bans.allows_all(position, @piles.key_at(at)) { continue }
    while @piles.value_at(at).pop() is some(panel) {
      invariant at < @piles.size and @is_within(fit.layout.size)
      invariant @panel_count() == (old self).panel_count()
      decreases @piles.value_at(at).size

      blocker = fit.blocker(panel, position) else return panel
      blockers = (@piles.key_at(at) + [blocker]).sorted()
      @piles.get_or_insert(blockers, []).push(panel)
    }

    @piles.swap_remove(@piles.key_at(at))
  }

  none
}
