// The three numbers of a request, checked once so that the other modules can rely on them.
import ./necessity { count_left_out }
import ./rules { has_no_repeats }

// The most items, and the most seats (panels times their size). Union-find numbers its members in
// 32 bits, and a design of this size would already take hundreds of gigabytes.
pub const max_count = 1 << 32

pub type Count = Int where 1 <= it <= max_count

pub data Shape { item_count: Count, panel_size: Count, panel_count: Count }
  where 2 <= panel_size <= item_count and panel_size * panel_count <= max_count

// Why a request was refused. Items, panels and conflicts are named by their positions, from 0.
pub type Problem =
  | panel_too_small  // A panel of fewer than two items compares nothing.
  | too_few_items    // There aren't enough items to fill one panel.
  | no_panels
  | too_large
  | repeated_item(Size)       // The item at this position equals an earlier one.
  | unknown_conflict(Size)    // The conflict at this position names an unknown panel or item.
  | restricted_panel(Size)    // This panel is allowed too few items to fill it.
  | restricted_item(Size)     // This item is allowed in fewer panels than its least share.
  | under_shares(List<Size>)  // These items together can't get their least shares.
  | over_shares(List<Size>)   // These items together must get more than their greatest shares.
  | unknown_item              // The item to withdraw isn't in the design.

Problem is Shown {
  fn text(self) -> Text {
    match self {
      :panel_too_small => "a panel needs at least two items"
      :too_few_items => "there are too few items to fill a panel"
      :no_panels => "there has to be at least one panel"
      :too_large => "a design can have at most {max_count} items, and as many seats"
      :repeated_item(at) => "the item at position {at} repeats an earlier one"
      :unknown_conflict(at) =>
        "the conflict at position {at} names a panel or an item that doesn't exist"
      :restricted_panel(at) => "the panel at position {at} is allowed too few items to fill it"
      :restricted_item(at) =>
        "the item at position {at} is allowed in fewer panels than its least share"
      :under_shares(positions) =>
        "the items at positions {in_words(positions)} together can't get their least shares"
      :over_shares([at]) => "the item at position {at} must get more than its greatest share"
      :over_shares(positions) =>
        "the items at positions {in_words(positions)} together must get more than their "
          + "greatest shares"
      :unknown_item => "the item isn't in the design"
    }
  }
}

// As in "0, 1 and 2".
fn in_words(positions: [Size]) -> Text {
  var words = ""
  for at, position in positions {
    if at > 0 {
      words.add(if at == positions.size - 1 { " and " } else { ", " })
    }

    words.add_int(position)
  }

  words
}

pub fn Shape.new(item_count: Int, panel_size: Int, panel_count: Int) -> Shape fails Problem {
  if panel_size < 2 { fail :panel_too_small }
  if item_count < panel_size { fail :too_few_items }
  if panel_count < 1 { fail :no_panels }
  if item_count > max_count or panel_count > max_count / panel_size { fail :too_large }
  Shape { item_count, panel_size, panel_count }
}

pub fn Shape.seat_count(self) -> Int { @panel_size * @panel_count }

// In a fair dealing, each item has one of these two numbers of seats.
pub fn Shape.least_share(self) -> Int { @seat_count() / @item_count }

pub fn Shape.greatest_share(self) -> Int { @seat_count().ceil_div(@item_count) }

pub fn Shape.pair_count(self) -> Int { pairs_among(@item_count) }

// How many times two items sit in one panel, over all the panels.
pub fn Shape.meeting_count(self) -> Int { @panel_count * pairs_among(@panel_size) }

fn pairs_among(count: Count) -> Int { Int(i128(count) * i128(count - 1) / 2) }

// Every item, in order.
pub fn Shape.items(self) -> List<Size> {
  claim result.size == @item_count and every at, item in result { item == at }

  List.filled_by(@item_count, item => Size(item))
}

// The items that aren't in the panel, in order.
pub fn Shape.items_except(self, panel: [Size]) -> List<Size> {
  proved require has_no_repeats(panel), every item in panel { item < @item_count }
  claim result.size == @item_count - panel.size and has_no_repeats(result)
  claim every item: Size {
    result.has(item) == (item < @item_count and not panel.has(item))
  }

  all = @items()
  prove every item: Size { item >= @item_count or all[item] == item }
  proof count_left_out(all, panel, item => not panel.has(item))
  all.filter(item => not panel.has(item))
}

pub fn run_of_items(first: Size, count: Size) -> List<Size> {
  claim result.size == count and every at, item in result { item == first + at }
  claim every a: Size { result.has(a) == (first <= a < first + count) }

  List.filled_by(count, at => Size(first + at))
}
