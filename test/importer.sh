#!/bin/sh
# Releases a program that imports the package, and whose costs may panic or overflow. That fails if
# the package leaves its importers something to prove, as a `proved require` on a `pub fn` does.
# Any argument is added to the program.
set -eu

package=$(pwd)
project=$(mktemp -d)
trap 'rm -rf "$project"' EXIT
cd "$project"

stet new . tool empty > /dev/null
stet add "$package" shop/changeover
rm -f src/main.tests
cat > src/main.stet <<'END'
import shop/changeover { Cost, Item, LiveQueue }

data Paint { name: Text, shade: Int }

fn purge_seconds(from: Paint, to: Paint) -> Cost {
  if to.name == "mud" { panic("nothing is painted with mud") }
  7 * (from.shade - to.shade).abs()
}

fn main() {
  shades = Env.args().map(arg => arg.to_int() else 0)
  items = shades.map(shade => Item { kind: Paint { name: "gray", shade }, earlier: 1, later: 1 })
  plan = changeover.plan(items, purge_seconds)
  Console.print("{plan.arrange(shades)} saves {plan.saving}")

  var queue = LiveQueue<Paint>.new(set_up: Paint { name: "gray", shade: 1 })
  for item in items { queue.add(item) }
  replan = queue.replan(purge_seconds)
  queue.run(0)
  queue.run(3) catch refusal { Console.print("{replan.order}, then {queue.order()}: {refusal}") }
  queue.change_kind(3, Paint { name: "blue", shade: 9 })
  queue.change_kind(2, items[1].kind)
  queue.change_kind(0, items[1].kind) catch refusal { Console.print("{queue.order()}: {refusal}") }
}
END
printf '%s\n' "${1:-}" >> src/main.stet

stet release
test "$(out/main 1 2 1 2)" = "[1, 1, 2, 2] saves 14
[0, 2, 1, 3], then [2, 1, 3]: the item would run too early
[1, 2, 3]: the item isn't waiting"
