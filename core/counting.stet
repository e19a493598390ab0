// The counting conditions, which every perfectly balanced design meets.
import ./necessity { meets_conditions }
import ./shape { Shape }

// A reason why no design of some shape is perfectly balanced.
pub type Obstacle =
  | uneven_appearances  // The seats can't be shared equally among the items.
  | uneven_meetings  // An item's meetings can't be shared equally among the other items.
  | too_few_panels  // Fisher's inequality: panels that omit items can't be fewer than the items.

Obstacle is Shown {
  fn text(self) -> Text {
    match self {
      :uneven_appearances => "the seats don't divide evenly among the items"
      :uneven_meetings => "an item's meetings don't divide evenly among the other items"
      :too_few_panels => "there are fewer panels than items"
    }
  }
}

// Whether v items in b panels of k really have this obstacle.
pub spec fn is_true_of(obstacle: Obstacle, v: Int, k: Int, b: Int) -> Bool {
  v >= 2 and match obstacle {
    :uneven_appearances => k * b % v != 0
    :uneven_meetings => k * b % v == 0 and k * b / v * (k - 1) % (v - 1) != 0
    :too_few_panels => k < v and b < v
  }
}

// Returns the first condition that the shape breaks. Meeting them all doesn't mean that a perfect
// design exists.
pub fn find_obstacle(shape: Shape) -> Obstacle? {
  claim (result is none) == meets_conditions(shape.item_count, shape.panel_size, shape.panel_count)
  claim if result is some(obstacle) {
    is_true_of(obstacle, shape.item_count, shape.panel_size, shape.panel_count)
  }

  if shape.seat_count() % shape.item_count != 0 { return :uneven_appearances }
  appearances = shape.seat_count() / shape.item_count
  if appearances * (shape.panel_size - 1) % (shape.item_count - 1) != 0 { return :uneven_meetings }
  if shape.panel_size < shape.item_count and shape.panel_count < shape.item_count {
    return :too_few_panels
  }

  none
}
