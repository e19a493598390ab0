// Facts about chains of comparisons. None of this is compiled.
import ./rules { Chain, are_compared, are_connected, has_no_repeats, is_chain, is_in_any }

proof fn chain_connects<T: Key>(panels: [List<T>], chain: Chain<T>, a: T, b: T) {
  require is_chain(panels, chain.items, a, b)
  claim are_connected(panels, a, b)
}

pub proof fn connected_to_itself<T: Key>(panels: [List<T>], a: T) {
  claim are_connected(panels, a, a)

  chain_connects(panels, Chain<T> { items: [a] }, a, a)
}

pub proof fn comparison_connects<T: Key>(panels: [List<T>], a: T, b: T) {
  require are_compared(panels, a, b)
  claim are_connected(panels, a, b)

  chain_connects(panels, Chain<T> { items: [a, b] }, a, b)
}

pub proof fn connections_join<T: Key>(panels: [List<T>], a: T, b: T, c: T) {
  require are_connected(panels, a, b), are_connected(panels, b, c)
  claim are_connected(panels, a, c)

  prove every first: Chain<T>, second: Chain<T> {
    if is_chain(panels, first.items, a, b) and is_chain(panels, second.items, b, c) {
      are_connected(panels, a, c)
    }
  } by {
    chain_connects(panels, Chain<T> { items: first.items + second.items[1..] }, a, c)
  }
}

pub proof fn connections_grow<T: Key>(panels: [List<T>], a: T) {
  claim are_connected(panels, a, a)
  claim every x: T, y: T {
    if are_connected(panels, a, x) and are_compared(panels, x, y) { are_connected(panels, a, y) }
  } by {
    comparison_connects(panels, x, y)
    connections_join(panels, a, x, y)
  }

  connected_to_itself(panels, a)
}

// No chain leads out of a set of items that no comparison leads out of.
pub proof fn chains_stay_inside<T: Key>(panels: [List<T>], a: T, b: T, is_inside: fn(T) -> Bool) {
  require every x: T, y: T {
    if is_inside(x) and are_compared(panels, x, y) { is_inside(y) }
  }

  require is_inside(a), are_connected(panels, a, b)
  claim is_inside(b)

  prove every chain: Chain<T> {
    if is_chain(panels, chain.items, a, b) { is_inside(b) }
  } by {
    prove every at in 0..chain.items.size { is_inside(chain.items[at]) }
  }
}

pub spec fn are_disjoint<T: Key>(groups: [List<T>]) -> Bool {
  every j in 0..groups.size {
    every i in 0..j {
      every item in groups[j] { not groups[i].has(item) }
    }
  }
}

pub proof fn joined_groups<T: Key>(groups: [List<T>]) {
  require are_disjoint(groups), every group in groups { has_no_repeats(group) }
  decreases groups.size
  claim every item: T {
    groups.flat_map(group => group).has(item) == is_in_any(groups, item)
  }

  claim has_no_repeats(groups.flat_map(group => group))

  if groups.size > 0 { joined_groups(groups[..groups.size - 1]) }
}
