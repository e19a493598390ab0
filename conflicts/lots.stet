// Gives the items and the panels new numbers by lot. Code that sees only those can break ties
// however it likes, and still can't favor a place in the caller's lists.
import random { Rng }
import ../core/bans { Bans }
import ../core/numbering { numbers_from }
import ../core/rules { has_shape }
import ../core/shape { Count, Shape }
import ../core/shuffling { recast }
import ../core/tally { Layout }
import ./reasons { allowed_items, panels_have_room, unbanned_are_allowed }

pub type Lots { pub readonly shape: Shape, items: Draw, panels: Draw }
  claim @items.lot_of.size == @shape.item_count and @panels.lot_of.size == @shape.panel_count

type Draw { lot_of: List<Size>, owner_of: List<Size> }
  claim @lot_of.size == @owner_of.size
  claim every owner, lot in @lot_of { @owner_of.get(lot) == owner }
  claim every lot, owner in @owner_of { @lot_of.get(owner) == lot }

fn Draw.new(count: Count, edit rng: Rng) -> Draw {
  claim result.lot_of.size == count

  var owner_of = numbers_from(0, count), lot_of = numbers_from(0, count)
  rng.shuffle(edit owner_of)
  for lot, owner in owner_of { lot_of[owner] = lot }
  Draw { lot_of, owner_of }
}

pub fn Lots.new(shape: Shape, edit rng: Rng) -> Lots {
  claim result.shape == shape

  Lots { shape, items: Draw(shape.item_count, edit rng), panels: Draw(shape.panel_count, edit rng) }
}

// The panels keep their order, so the lots also decide which judge starts with which.
pub fn Lots.hide(self, layout: Layout) -> Layout {
  proved require has_shape(@shape, layout)
  claim has_shape(@shape, result)

  recast(@shape, layout, @items.lot_of)
}

pub fn Lots.hide_bans(self, bans: Bans) -> Bans {
  proved require bans.are_within(@shape), panels_have_room(@shape, bans, @shape.panel_count)
  claim result.are_within(@shape) and panels_have_room(@shape, result, @shape.panel_count)
  claim @hides(bans, result)

  hidden = bans.renumbered(@panels.owner_of, @items.lot_of)
  prove every lot in 0..@shape.panel_count {
    allowed_items(@shape, hidden, lot) >= @shape.panel_size
  } by {
    unbanned_are_allowed(@shape, bans, @panels.owner_of[lot])
    unbanned_are_allowed(@shape, hidden, lot)
  }

  hidden
}

pub spec fn Lots.hides(self, bans: Bans, hidden: Bans) -> Bool {
  every panel_lot, panel in @panels.owner_of {
    every item_lot, item in @items.owner_of {
      hidden.forbids(panel_lot, item_lot) == bans.forbids(panel, item)
    }
  }
}

// The same panels in the caller's numbers.
pub fn Lots.restore(self, layout: Layout) -> Layout {
  proved require has_shape(@shape, layout)
  claim has_shape(@shape, result)
  claim every bans: Bans, hidden: Bans {
    if @hides(bans, hidden) and hidden.hold_in(layout) { bans.hold_in(result) }
  }

  @panels.lot_of.map(lot => layout[lot].map(item => @items.owner_of[item]))
}
