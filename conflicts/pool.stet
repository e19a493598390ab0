// Hands out a design's panels, each to a position that allows all of its items.
import ../core/bans { Bans }
import ../core/rules { has_shape }
import ../core/shape { Shape }
import ../core/tally { Layout }
import ./sieve { Sieve }

// What decides whether a panel fits a position. A panel is known by its index in `layout`.
pub type Fit {
  pub readonly shape: Shape,
  pub readonly layout: read Layout,
  bans: read Bans,
  ban_counts: List<Int>,
}
  claim has_shape(@shape, @layout) and @bans.are_within(@shape)
  claim @ban_counts.size == @shape.item_count

pub fn Fit.new(shape: Shape, layout: Layout, bans: Bans) -> Fit {
  proved require has_shape(shape, layout), bans.are_within(shape)

  Fit { shape, layout, bans, ban_counts: bans.counts_by_item(shape) }
}

pub fn Fit.allows(self, panel: Size, position: Size) -> Bool {
  @bans.allows_all(position, @layout[panel])
}

// An item that keeps the panel out of the position. Of several, it's the most widely banned, which
// is the likeliest to keep it out of the next position too.
fn Fit.blocker(self, panel: Size, position: Size) -> Size? {
  var found: Size? = none
  for item in @layout[panel] {
    if @bans.allows(position, item) { continue }
    if found is some(other) and @ban_counts[other] >= @ban_counts[item] { continue }
    found = item
  }

  found
}

// The panels are in piles, by the items that they've been turned down for. A position that bans one
// of those skips the whole pile. Otherwise, with few items and many panels, every position would
// look at the same unwanted panels, which takes quadratic time.
//
// Where few panels fit any position, nearly every panel ends up in a pile of its own. Then the
// piles save nothing, and the panels are moved to a sieve.
pub type Pool { piles: Map<List<Size>, List<Size>>, sieve: Sieve? = none }

// There are too many piles when each position would have to look at more than the first of these,
// and all of them together at more than the second.
const piles_per_position = 64
const piles_per_round = 4_000_000

pub spec fn Pool.panel_count(self) -> Int {
  claim result >= 0

  @piles.values().sum(pile => pile.size)
    + if @sieve is some(sifted) { sifted.panel_count() } else { 0 }
}

pub spec fn Pool.is_within(self, shape: Shape) -> Bool {
  (every _, pile in @piles {
    every panel in pile { panel < shape.panel_count }
  }) and if @sieve is some(sifted) { sifted.is_within(shape) }
}

pub fn Pool.new(take panels: List<Size>) -> Pool {
  claim every shape: Shape {
    result.is_within(shape) == every panel in old panels { panel < shape.panel_count }
  }

  Pool { piles: Map.of_pairs([(List<Size>(), panels)]) }
}

pub fn Pool.has_sieve(self) -> Bool { @sieve is not none }

// Moves the panels to a sieve, unless that would take more memory than the design itself. A design
// that sparse has so few panels with each item that a few bans make few piles.
pub fn Pool.sift(edit self, fit: Fit) {
  proved require @is_within(fit.shape)
  claim @is_within(fit.shape) and @panel_count() == (old self).panel_count()
  claim never panics

  if @has_sieve() or not sieve.is_compact(fit.shape) { return }
  var panels = List<Size>()
  for pile in @piles.values() { panels.extend(pile) }
  @sieve = Sieve(fit.shape, fit.layout, panels)
  @piles.clear()
}

// Removes a panel that fits the position. It's none only if no panel in the pool does.
pub fn Pool.take_for(edit self, position: Size, fit: Fit) -> Size? {
  proved require @is_within(fit.shape)
  claim @is_within(fit.shape)
  claim if result is some(panel) { panel < fit.layout.size }
  claim @panel_count() == (old self).panel_count() - Int(result is not none)
  claim never panics
  claim terminates

  if @piles.size > max(piles_per_position, piles_per_round / fit.shape.panel_count) { @sift(fit) }
  if edit @sieve is some(sifted) { return sifted.take_for(fit.bans.of_panel(position)) }

  // Starting with the newest piles empties them, which keeps them few.
  for at in reverse 0..@piles.size {
    invariant at <= @piles.size and @is_within(fit.shape)
    invariant @panel_count() == (old self).panel_count()

    if not fit.bans.allows_all(position, @piles.key_at(at)) { continue }
    while @piles.value_at(at).pop() is some(panel) {
      invariant at < @piles.size and @is_within(fit.shape)
      invariant @panel_count() == (old self).panel_count()
      decreases @piles.value_at(at).size

      blocker = fit.blocker(panel, position) else return panel
      blockers = (@piles.key_at(at) + [blocker]).sorted()
      @piles.get_or_insert(blockers, []).push(panel)
    }

    @piles.swap_remove(@piles.key_at(at))
  }

  none
}
