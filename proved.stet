// A generic function is only proved for the types that it's called with. These calls have the
// package's claims proved for one type of each kind that can be an item. Importers can't see them.
import ./panels { Problem }

pub data Entry { title: Text, year: Int, prize: Text? }
pub type Entrant = person(Text) | team(List<Text>) | house

pub fn use_numbers(items: [Int], size: Int, count: Int) { use_design(items, size, count) }

pub fn use_texts(items: [Text], size: Int, count: Int) { use_design(items, size, count) }

pub fn use_records(items: [Entry], size: Int, count: Int) { use_design(items, size, count) }

pub fn use_tuples(items: [(Text, Int)], size: Int, count: Int) { use_design(items, size, count) }

pub fn use_variants(items: [Entrant], size: Int, count: Int) { use_design(items, size, count) }

pub fn use_lists(items: [List<u8>], size: Int, count: Int) { use_design(items, size, count) }

fn use_design<T: Key + Copy + Owned>(items: [T], size: Int, count: Int) fails Problem {
  design = panels.deal(items, size, count)
  _ = design.pair_count(items[0], items[1])
  _ = design.pairs()
  _ = design.unconnected()
  _ = design.withdraw(items[0])
}
