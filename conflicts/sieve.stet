// Hands out panels that hold none of a position's banned items, by testing 64 of them at once.
import ../core/rules { has_shape }
import ../core/shape { Shape }
import ../core/tally { Layout }

const block_size = 64

pub type Sieve {
  panels: List<Size?>,       // Each is none once it's been handed out.
  left: List<u64>,           // For each block of panels, a bit for each one that's left.
  holders: List<List<u64>>,  // For each item and block, a bit for each panel that holds the item.

  // For each list of bans, how many blocks at the start have no panel left that keeps them.
  passed: Map<List<Size>, Size>,
}
  claim @panels.size == @left.size * block_size
  claim every blocks in @holders { blocks.size == @left.size }

pub spec fn Sieve.panel_count(self) -> Int { @panels.count(panel => panel is not none) }

pub spec fn Sieve.is_within(self, shape: Shape) -> Bool {
  @holders.size == shape.item_count and every entry in @panels {
    if entry is some(panel) { panel < shape.panel_count }
  }
}

// Whether a sieve of all the panels would have no more words than they have seats.
pub fn is_compact(shape: Shape) -> Bool { shape.item_count <= block_size * shape.panel_size }

pub fn Sieve.new(shape: Shape, layout: Layout, panels: [Size]) -> Sieve {
  proved require has_shape(shape, layout), every panel in panels { panel < layout.size }
  claim result.is_within(shape) and result.panel_count() == panels.size
  claim never panics

  var left = List.filled(panels.size.ceil_div(block_size), u64(0))
  var holders = List.filled(shape.item_count, left)
  for at, panel in panels {
    (block, bit) = (at / block_size, u64(1) << (at % block_size))
    left[block] |= bit
    for item in layout[panel] { holders[item][block] |= bit }
  }

  padding = List<Size?>.filled(left.size * block_size - panels.size, none)
  Sieve { panels: panels.map(panel => some(panel)) + padding, left, holders, passed: Map() }
}

// Removes a panel that holds none of these items. It's none only if no such panel is left.
pub fn Sieve.take_for(edit self, banned: [Size]) -> Size? {
  proved require every item in banned { item < @holders.size }
  claim every shape: Shape {
    if (old self).is_within(shape) {
      @is_within(shape) and if result is some(panel) { panel < shape.panel_count }
    }
  }

  claim @panel_count() == (old self).panel_count() - Int(result is not none)
  claim never panics

  edit passed = @passed.get_or_insert(banned, 0)
  for block in passed..@left.size {
    var fitting = @left[block]
    for item in banned { fitting &= ~@holders[item][block] }
    if fitting == 0 { continue }

    passed = block
    @left[block] &= ~(u64(1) << fitting.trailing_zeros())
    return @panels[block * block_size + fitting.trailing_zeros()].take()
  }

  passed = @left.size
  none
}
