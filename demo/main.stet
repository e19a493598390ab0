// Deals a baking contest's entries to its judges, for three different numbers of judges, and then
// withdraws one.
import panels

fn report(entries: [Text], judge_count: Int) {
  design = panels.deal(entries, 3, judge_count)
  Console.print("{judge_count} judges, {design.balance}")
  for at, panel in design.panels { Console.print("  judge {at + 1}: {panel.join(", ")}") }
  Console.print("  {design.pairs().size} pairs are compared")

  // The judges' rankings say nothing about how these stand against the rest.
  unconnected = design.unconnected()
  if not unconnected.is_empty() { Console.print("  unconnected: {unconnected.join(", ")}") }
}

fn main() {
  entries: List<Text> = ["bagel", "brioche", "challah", "focaccia", "pretzel", "rye", "scone"]
  for judge_count in [7, 4, 2] { report(entries, judge_count) }

  design = panels.deal(entries, 3, 7).withdraw("bagel")
  Console.print("without bagel: {design.method}")
  for at, panel in design.panels { Console.print("  judge {at + 1}: {panel.join(", ")}") }
}
