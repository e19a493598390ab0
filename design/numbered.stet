// Deals and withdraws items by their positions, so that none of this depends on the items' type.
// Any call with a `proved require` belongs here and not in generic code, where each importer would
// have to prove it again for its own type of item. That's also why `deal` and `withdraw` each build
// their `Design`, since a shared constructor would need one.
import ../conflicts/adjust
import ../conflicts/reasons { is_refusal }
import ../conflicts/request { Request, check_room }
import ../core/audit { Balance }
import ../core/groups
import ../core/method { Method }
import ../core/problem { Problem }
import ../core/rules { are_below, are_groups, is_in_any }
import ../core/tally { Tally }
import ../withdrawal/dealing { Dealing }
import ./choice

// A design in which each item is its position.
pub type Numbered {
  pub readonly dealing: Dealing,
  pub readonly balance: Balance,
  pub readonly method: Method,
  pub readonly groups: List<List<Size>>,
  pub readonly tally: Tally,
}
  claim @tally.counts(@dealing.layout)
  claim audit.is_balance_of(@balance, @dealing.shape, @dealing.layout)
  claim are_groups(@dealing.layout, @groups)
  claim every group in @groups { are_below(group, @dealing.shape.item_count) }
  claim every item: Size {
    is_in_any(@groups, item) == (item < @dealing.shape.item_count)
  }

pub fn Numbered.deal(take request: Request, seed: Int, effort: u32) -> Numbered fails Problem {
  spec asked = (old request).shape
  spec bans = (old request).bans

  claim if succeeds {
    result.dealing.shape == asked and identical(result.dealing.bans, bans)
  }

  claim if fails problem {
    is_refusal(problem, asked, bans) and any panel: Size, item: Size { bans.forbids(panel, item) }
  }

  // The last check always passes, so no request reaches its panic.
  claim audit.is_fair never returned false

  shape = request.shape
  check_room(shape, request.bans)
  (plain_method, plain_layout) = choice.arrange(shape, seed, effort)
  (method, layout) = adjust.keep_bans(shape, request.bans, plain_method, plain_layout, seed, effort)
  if not audit.is_fair(shape, layout) { panic("the panels that were built aren't fair") }
  report(Dealing(shape, request.bans, layout), method)
}

pub fn Numbered.without(self, gone: Size) -> Numbered fails Problem {
  require gone < @dealing.shape.item_count

  report(
    @dealing.without(gone),
    if @method is :after_withdrawal(_) { @method } else { :after_withdrawal(@method) },
  )
}

// Works out all that's said of a design from its panels alone.
fn report(take dealing: Dealing, take method: Method) -> Numbered {
  claim identical(result.dealing, old dealing)

  tally = Tally.of(dealing.shape, dealing.layout)
  balance = audit.judge(dealing.shape, dealing.layout, tally)
  found = groups.find(dealing.shape.item_count, dealing.layout)
  Numbered { dealing, balance, method, groups: found, tally }
}
