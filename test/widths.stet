// Checks plans for many widths and wide limits against what a planner gets by sorting by hand.
import changeover { Cost, Item, Places }

fn width_cost(from: Int, to: Int) -> Cost { (from - to).abs() }

fn cost_of_plan(widths: [Int], limit: Places) -> Int {
  changeover.plan(widths.map(kind => Item { kind, earlier: limit, later: limit }), width_cost).cost
}

// Each kind is a text that says nothing of where its width lies among the others.
fn cost_of_named_plan(widths: [Int], limit: Places, name_of: fn(Int) -> Text) -> Int {
  width_of = Map.of(widths, width => (name_of(width), width))
  items = widths.map(width => Item { kind: name_of(width), earlier: limit, later: limit })
  changeover.plan(items, (from, to) => width_cost(width_of[from], width_of[to])).cost
}

fn is_at_most(name: Str, cost: Int, most: Int) -> Bool {
  Console.print("{name}: costs {cost}, and may cost {most}")
  cost <= most
}

fn main() -> u8 {
  cubes = List.filled_by(1_000, at => at.pow(3) % 1_009 % 100)
  all_different = List.filled_by(2_000, at => (37 * at + 1_000) % 2_000)
  no_limit = Int.max_value()
  passes = [
    is_at_most("limits of 100", cost_of_plan(cubes, 100), 1_237),
    is_at_most("limits of 500", cost_of_plan(cubes, 500), 247),
    is_at_most("no limits", cost_of_plan(all_different, no_limit), 2_498),
    is_at_most(
      "no limits, with names",
      cost_of_named_plan(all_different, no_limit, width => "w{611 * width % 2_000}"),
      2_498,
    ),
  ]

  if passes.has(false) { 1 } else { 0 }
}
