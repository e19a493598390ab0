// The three numbers of a request, checked once so that the other modules can rely on them.
import ./necessity { count_left_out }
import ./numbering { numbers_from }
import ./problem { Problem }
import ./rules { are_below, has_no_repeats, is_set_of_items }

// The most items, and the most seats (panels times their size). Union-find numbers its members in
// 32 bits, and a design of this size would already take hundreds of gigabytes.
pub const max_count = 1 << 32

pub type Count = Int where 1 <= it <= max_count

pub data Shape { item_count: Count, panel_size: Count, panel_count: Count }
  where 2 <= panel_size <= item_count and panel_size * panel_count <= max_count

pub fn Shape.new(item_count: Int, panel_size: Int, panel_count: Int) -> Shape fails Problem {
  if panel_size < 2 { fail :panel_too_small }
  if item_count < panel_size { fail :too_few_items }
  if panel_count < 1 { fail :no_panels }
  if item_count > max_count or panel_count > max_count / panel_size { fail :too_large }
  Shape { item_count, panel_size, panel_count }
}

pub fn Shape.seat_count(self) -> Int { @panel_size * @panel_count }

// In a fair dealing, each item has one of these two numbers of seats.
pub fn Shape.least_share(self) -> Int { @seat_count() / @item_count }

pub fn Shape.greatest_share(self) -> Int { @seat_count().ceil_div(@item_count) }

pub fn Shape.pair_count(self) -> Int { pairs_among(@item_count) }

// How many times two items sit in one panel, over all the panels.
pub fn Shape.meeting_count(self) -> Int { @panel_count * pairs_among(@panel_size) }

fn pairs_among(count: Count) -> Int { Int(i128(count) * i128(count - 1) / 2) }

// Every item, in order.
pub fn Shape.items(self) -> List<Size> {
  claim result.size == @item_count and every at, item in result { item == at }

  // This follows from the first claim, but the prover wouldn't think of looking for each item at
  // its own position. Proofs that count over the items need it.
  claim every item: Size { result.has(item) == (item < @item_count) }

  numbers_from(0, @item_count)
}

// The items that aren't in the list, in order.
pub fn Shape.items_except(self, listed: [Size]) -> List<Size> {
  proved require has_no_repeats(listed), are_below(listed, @item_count)
  claim result.size == @item_count - listed.size and is_set_of_items(result, @item_count)
  claim every item: Size {
    result.has(item) == (item < @item_count and not listed.has(item))
  }

  var is_listed = List.filled(@item_count, false)
  for at, item in listed {
    invariant every a, is_marked in is_listed { is_marked == listed[..at].has(a) }

    is_listed[item] = true
  }

  var rest = @items()
  proof count_left_out(rest, listed, item => not listed.has(item))
  rest.retain(item => not is_listed[item])
  rest
}
