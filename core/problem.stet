import ./shape { max_count }

// Why a request was refused. Items, panels and conflicts are named by their positions, from 0.
pub type Problem =
  | panel_too_small  // A panel of fewer than two items compares nothing.
  | too_few_items    // There aren't enough items to fill one panel.
  | no_panels
  | too_large
  | repeated_item(Size)       // The item at this position equals an earlier one.
  | unknown_conflict(Size)    // The conflict at this position names an unknown panel or item.
  | restricted_panel(Size)    // This panel is allowed too few items to fill it.
  | restricted_item(Size)     // This item is allowed in fewer panels than its least share.
  | under_shares(List<Size>)  // These items together can't get their least shares.
  | over_shares(List<Size>)   // These items together must get more than their greatest shares.
  | unknown_item              // The item to withdraw isn't in the design.

Problem is Shown {
  fn text(self) -> Text {
    match self {
      :panel_too_small => "a panel needs at least two items"
      :too_few_items => "there are too few items to fill a panel"
      :no_panels => "there has to be at least one panel"
      :too_large => "a design can have at most {max_count} items, and as many seats"
      :repeated_item(at) => "the item at position {at} repeats an earlier one"
      :unknown_conflict(at) =>
        "the conflict at position {at} names a panel or an item that doesn't exist"
      :restricted_panel(at) => "the panel at position {at} is allowed too few items to fill it"
      :restricted_item(at) =>
        "the item at position {at} is allowed in fewer panels than its least share"
      :under_shares(positions) =>
        "the items at positions {in_words(positions)} together can't get their least shares"
      :over_shares([at]) => "the item at position {at} must get more than its greatest share"
      :over_shares(positions) =>
        "the items at positions {in_words(positions)} together must get more than their "
          + "greatest shares"
      :unknown_item => "the item isn't in the design"
    }
  }
}

// As in "0, 1 and 2".
fn in_words(positions: [Size]) -> Text {
  var words = ""
  for at, position in positions {
    if at > 0 {
      words.add(if at == positions.size - 1 { " and " } else { ", " })
    }

    words.add_int(position)
  }

  words
}
