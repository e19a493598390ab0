// Proves that every perfectly balanced design meets the counting conditions, so that breaking one
// really does rule perfect balance out. None of this is compiled.
//
// The letters are the usual ones: v items, b panels of k, r appearances of each item, and lambda
// meetings of each pair.
import ./rules { appearances, cannot_be_balanced, has_no_repeats, is_balanced, is_design, meetings }

pub spec fn meets_conditions(v: Int, k: Int, b: Int) -> Bool {
  v >= 2 and k * b % v == 0 and k * b / v * (k - 1) % (v - 1) == 0 and (k == v or b >= v)
}

pub proof fn conditions_are_necessary<T: Key>(items: [T], k: Int, b: Int) {
  require has_no_repeats(items), 2 <= k <= items.size, b >= 1
  claim meets_conditions(items.size, k, b) or cannot_be_balanced(items, k, b)

  prove every panels: List<List<T>>, lambda: Int {
    if is_design(items, k, b, panels) and is_balanced(items, panels, lambda) {
      meets_conditions(items.size, k, b)
    }
  } by {
    if is_design(items, k, b, panels) and is_balanced(items, panels, lambda) {
      balance_needs_conditions(items, k, b, panels, lambda)
    }
  }
}

// Counts the seats by item and by panel.
pub proof fn appearances_add_up<T: Key>(items: [T], k: Int, panels: [List<T>]) {
  require has_no_repeats(items), is_design(items, k, panels.size, panels)
  claim items.sum(a => appearances(panels, a)) == k * panels.size

  prove every panel in panels { overlap(items, panel) == k } by { overlap_of_subset(items, panel) }

  sum_by_rows_or_columns(
    items,
    panels,
    (a, panel) => Int(panel.has(a)),
    a => appearances(panels, a),
    panel => overlap(items, panel),
  )
  sum_bounds(panels, panel => overlap(items, panel), k, k)
}

pub proof fn count_left_out<T: Key>(items: [T], panel: [T], is_left_out: fn(T) -> Bool) {
  require has_no_repeats(items), has_no_repeats(panel), every item in panel { items.has(item) }
  require every item in items { is_left_out(item) == not panel.has(item) }
  claim items.count(is_left_out) == items.size - panel.size

  overlap_of_subset(items, panel)
}

proof fn balance_needs_conditions<T: Key>(
  items: [T],
  k: Int,
  b: Int,
  panels: [List<T>],
  lambda: Int,
) {
  require has_no_repeats(items), 2 <= k <= items.size, b >= 1
  require is_design(items, k, b, panels), is_balanced(items, panels, lambda)
  claim meets_conditions(items.size, k, b)

  v = items.size
  r = appearances(panels, items[0])

  // A panel repeats nothing, so it holds exactly k of the items.
  prove every panel in panels { overlap(items, panel) == k }

  // An item meets k - 1 others in each of its panels, which gives every item the same r.
  prove every a in items { appearances(panels, a) * (k - 1) == lambda * (v - 1) } by {
    count_meetings_of(items, k, panels, lambda, a)
  }

  overlaps_add_up(items, panels, r)
  sum_bounds(panels, panel => overlap(items, panel), k, k)

  // Those count the seats by item and by panel.
  prove v * r == k * b

  // Fisher's inequality comes from how the panels overlap with the first one.
  first = panels[0]
  overlaps_add_up(first, panels, r)
  squared_overlaps_add_up(first, panels, r, lambda)
  overlap_of_subset(first, first)
  spread_covers_first(first, panels, v, k * k)
  fisher(v, k, b, r, lambda)
}

pub spec fn overlap<T: Key>(chosen: [T], panel: [T]) -> Int {
  chosen.count(item => panel.has(item))
}

spec fn total_overlap<T: Key>(chosen: [T], panels: [List<T>]) -> Int {
  panels.sum(panel => overlap(chosen, panel))
}

spec fn total_squared_overlap<T: Key>(chosen: [T], panels: [List<T>]) -> Int {
  panels.sum(panel => overlap(chosen, panel) * overlap(chosen, panel))
}

// The overlaps of just those panels that have `a`.
spec fn overlap_around<T: Key>(chosen: [T], panels: [List<T>], a: T) -> Int {
  panels.sum(panel => if panel.has(a) { overlap(chosen, panel) } else { 0 })
}

pub proof fn overlap_of_subset<T: Key>(items: [T], panel: [T]) {
  require has_no_repeats(items), has_no_repeats(panel), every item in panel { items.has(item) }
  decreases panel.size
  claim overlap(items, panel) == panel.size

  if panel.last() is some(last) {
    rest = panel[..panel.size - 1]
    overlap_of_subset(items, rest)
    at = items.find(last) else 0
    count_differs_at(items, at, item => panel.has(item), item => rest.has(item))
  }
}

proof fn overlaps_add_up<T: Key>(chosen: [T], panels: [List<T>], r: Int) {
  require every a in chosen { appearances(panels, a) == r }
  claim total_overlap(chosen, panels) == chosen.size * r

  sum_by_rows_or_columns(
    chosen,
    panels,
    (a, panel) => Int(panel.has(a)),
    a => appearances(panels, a),
    panel => overlap(chosen, panel),
  )
  sum_bounds(chosen, a => appearances(panels, a), r, r)
}

proof fn overlap_around_adds_up<T: Key>(chosen: [T], panels: [List<T>], lambda: Int, a: T) {
  require has_no_repeats(chosen), is_balanced(chosen, panels, lambda), chosen.has(a)
  claim overlap_around(chosen, panels, a) == appearances(panels, a) + (chosen.size - 1) * lambda

  sum_by_rows_or_columns(
    chosen,
    panels,
    (other, panel) => Int(panel.has(a) and panel.has(other)),
    other => meetings(panels, a, other),
    panel => if panel.has(a) { overlap(chosen, panel) } else { 0 },
  )

  sum_differs_at(chosen, chosen.find(a) else 0, other => meetings(panels, a, other), _ => lambda)
}

proof fn count_meetings_of<T: Key>(items: [T], k: Int, panels: [List<T>], lambda: Int, a: T) {
  require has_no_repeats(items), is_balanced(items, panels, lambda), items.has(a)
  require every panel in panels { overlap(items, panel) == k }
  claim appearances(panels, a) * (k - 1) == lambda * (items.size - 1)

  overlap_around_adds_up(items, panels, lambda, a)
  sum_scaled(
    panels,
    k,
    panel => Int(panel.has(a)),
    panel => if panel.has(a) { overlap(items, panel) } else { 0 },
  )
}

proof fn squared_overlaps_add_up<T: Key>(chosen: [T], panels: [List<T>], r: Int, lambda: Int) {
  require has_no_repeats(chosen), is_balanced(chosen, panels, lambda)
  require every a in chosen { appearances(panels, a) == r }
  claim total_squared_overlap(chosen, panels) == chosen.size * (r + (chosen.size - 1) * lambda)

  each_total = r + (chosen.size - 1) * lambda
  prove every a in chosen { overlap_around(chosen, panels, a) == each_total } by {
    overlap_around_adds_up(chosen, panels, lambda, a)
  }

  sum_by_rows_or_columns(
    chosen,
    panels,
    (a, panel) => if panel.has(a) { overlap(chosen, panel) } else { 0 },
    a => overlap_around(chosen, panels, a),
    panel => overlap(chosen, panel) * overlap(chosen, panel),
  )

  sum_bounds(chosen, a => overlap_around(chosen, panels, a), each_total, each_total)
}

// The sum of (scale * overlap - mean)^2 over the panels is at least its first term.
proof fn spread_covers_first<T: Key>(chosen: [T], panels: [List<T>], scale: Int, mean: Int) {
  require panels.size >= 1
  decreases panels.size
  claim spread(
    scale,
    mean,
    panels.size,
    total_overlap(chosen, panels),
    total_squared_overlap(chosen, panels),
  ) >= square(scale * overlap(chosen, panels[0]) - mean)

  rest = panels[..panels.size - 1]
  x = overlap(chosen, panels[rest.size])
  if rest.size > 0 { spread_covers_first(chosen, rest, scale, mean) }
  spread_grows(
    scale,
    mean,
    rest.size,
    total_overlap(chosen, rest),
    total_squared_overlap(chosen, rest),
    x,
  )
}

spec fn square(x: Int) -> Int { x * x }

// The sum of (scale * x - mean)^2, multiplied out, given the count, sum and sum of squares of the
// xs.
spec fn spread(scale: Int, mean: Int, count: Int, sum: Int, squares: Int) -> Int {
  scale * scale * squares - 2 * scale * mean * sum + mean * mean * count
}

proof fn spread_grows(scale: Int, mean: Int, count: Int, sum: Int, squares: Int, x: Int) {
  claim spread(scale, mean, count + 1, sum + x, squares + x * x)
    == spread(scale, mean, count, sum, squares) + square(scale * x - mean)
  claim square(scale * x - mean) >= 0
}

proof fn fisher(v: Int, k: Int, b: Int, r: Int, lambda: Int) {
  require 2 <= k <= v, v * r == k * b, r * (k - 1) == lambda * (v - 1)
  require spread(v, k * k, b, k * r, k * (r + (k - 1) * lambda)) >= square(v * k - k * k)
  claim k == v or b >= v

  if k < v {
    // The spread factors, and shares k * (v - k) with its first term.
    prove spread(v, k * k, b, k * r, k * (r + (k - 1) * lambda)) == v * (r - lambda) * (k * (v - k))
    cancel(v * (r - lambda), k * (v - k), k * (v - k))

    // Multiplying by v - 1 gets rid of lambda, and leaves v - k on both sides.
    prove v * (r - lambda) * (v - 1) == v * r * (v - k)

    // So v * r is above v * (k - 1). With v * r == k * b, this gives b >= v.
    prove r >= k
  }
}

proof fn cancel(x: Int, y: Int, factor: Int) {
  require factor > 0
  claim (x * factor >= y * factor) == (x >= y) and (x * factor == y * factor) == (x == y)
}
