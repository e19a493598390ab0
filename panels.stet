// Deals items into small panels, so that items appear equally often and pairs meet evenly.

pub module

import ./core/counting
import ./core/shape { Shape }

pub type Problem = shape.Problem
pub type Obstacle = counting.Obstacle

// Says why no design with these numbers can be perfectly balanced, without dealing any panels. None
// means that the counting conditions are met, which doesn't promise that such a design exists.
pub fn find_obstacle(item_count: Int, panel_size: Int, panel_count: Int) -> Obstacle?
    fails Problem {
  counting.find_obstacle(Shape(item_count, panel_size, panel_count))
}
