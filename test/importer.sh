#!/bin/sh
# Adds the package to a new project, runs README.md's examples there, and proves another program.
# An importer proves the package's `proved require` lines again, for its own type of item, which can
# fail even though they're proved here.
set -eu

package=$PWD
project=$(mktemp -d)
trap 'rm -rf "$project"' EXIT
cd "$project"

stet new . tool empty
stet add "$package" contest/panels
run_example() {
  awk -v wanted="$1" '/^```/ { is_code = /stet/ && ++seen == wanted; next } is_code' \
    "$package/README.md" > src/main.stet
  stet run > printed.txt
}

for example in 1 2; do
  run_example $example
  test "$(wc -l < printed.txt)" -eq 8
  test "$(tail -n 1 printed.txt)" = "perfectly balanced: every pair shares 1 panel"
done

# In peer review, all seven students judge, and none judges their own essay.
test "$(grep ' judges ' printed.txt | grep -cv '^\([A-Za-z]*\) judges .*\1')" -eq 7

run_example 3
diff - printed.txt <<'PRINTED'
judge 1 now has challah, brioche, rye
judge 4 now has focaccia, brioche, scone
judge 7 now has focaccia, challah, pretzel
a triple system, after a withdrawal
PRINTED

cat > src/main.stet <<'PROGRAM'
import contest/panels

data Film { id: u64, tags: List<Text>, prize: Text? }

fn main() {
  films = List.filled_by(7, id => Film { id: u64(id), tags: [], prize: none })
  design = panels.deal(films, 3, 7, conflicts: [panels.Conflict { panel: 0, item: films[0] }])
  Console.print("{design.pairs().size} {design.unconnected().size}")
  Console.print("{design.withdraw(films[0]).items.size}")
}
PROGRAM
test "$(stet run | tr '\n' ' ')" = "21 0 6 "
stet prove
