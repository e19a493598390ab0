// Counts the panels of k out of n items that are still to come, in dictionary order. None of this
// is compiled.
part of combinations

// The items are in order, and each leaves room for those after it.
spec fn is_rising(panel: [Size], n: Int) -> Bool {
  every j, item in panel {
    item <= n - panel.size + j and every i in 0..j { panel[i] < item }
  }
}

// Counts the panels with `a` that begin with `start`, and go on with items from `next` up.
spec fn completions(a: Size, start: [Size], next: Int, k: Int, n: Int) -> Int {
  if start.has(a) { return choose(n - next, k - start.size) }
  if a >= next { choose(n - next - 1, k - start.size - 1) } else { 0 }
}

// Counts the panels with `a` that come after all those that begin with `start`.
spec fn later_turns(a: Size, start: [Size], k: Int, n: Int) -> Int {
  claim result >= 0

  last = start.last() else return 0
  rest = start[..start.size - 1]
  later_turns(a, rest, k, n) + completions(a, rest, last + 1, k, n)
}

spec fn turns_from(a: Size, start: [Size], next: Int, k: Int, n: Int) -> Int {
  completions(a, start, next, k, n) + later_turns(a, start, k, n)
}

proof fn seats_are_limited(n: Size, k: Int, turns: Int, layout: [List<Size>]) {
  require are_panels(n, k, layout), every a: Size { a >= n or appearances(layout, a) <= turns }
  claim k * layout.size <= n * turns

  items = range_list(0, n).map(item => Size(item))

  // There's no shape here, so this stands in for the claim of `Shape.items` that it has each item.
  prove every item: Size { item >= items.size or items[item] == item }
  appearances_add_up(items, k, layout)
  sum_bounds(items, a => appearances(layout, a), 0, turns)
}

// Counts the ways to choose k things and a leader among them, in two ways.
pub proof fn choose_a_leader(n: Int, k: Int) {
  decreases max(n, 0)
  claim choose(n, k) * k == n * choose(n - 1, k - 1)

  if 1 <= k <= n {
    choose_a_leader(n - 1, k - 1)
    choose_a_leader(n - 1, k)
  }
}

proof fn choose_one_more(n: Int, k: Int) {
  require 0 <= k <= n
  claim choose(n, k) * (n - k) / (k + 1) == choose(n, k + 1)

  choose_a_leader(n + 1, k + 1)
}

proof fn choose_the_rest(n: Int, k: Int) {
  decreases max(n, 0)
  claim choose(n, k) == choose(n, n - k)

  if n > 0 {
    choose_the_rest(n - 1, k - 1)
    choose_the_rest(n - 1, k)
  }
}
