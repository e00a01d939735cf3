// Checks that a slow `switch_cost` isn't asked about the same kinds over and over. It compares one
// plan's time with another's, so that the machine's speed doesn't matter.
import changeover { Cost, Item, Places }
import tasks

// The aim is twice as long at most. The rest is for a machine that gets busier during the test.
const max_slowdown = 3

fn time_of(work: fn() -> Int) -> (Int, Duration) {
  start = Clock.monotonic()
  (work(), Clock.monotonic() - start)
}

fn is_done_in(time: Duration, expected: Int, work: pure fn() -> Int) -> Bool {
  tasks.isolated(limits: tasks.Limits { cpu: :total(time) }, () => work() == expected) catch e {
    Log.line("stopped: {e}")
    false
  }
}

// Returns the cost of a plan that's proven best, or else -1.
fn best_cost_by_names(
  kinds: Size,
  size: Size,
  limit: Places,
  position_of: pure fn(Int) -> Int,
) -> Int {
  names = List<Text>.filled_by(kinds, at => "RAL {1_000 + at}")
  items = List.filled_by(size, at => Item<Text> {
    kind: names[position_of(at) % kinds],
    earlier: limit,
    later: limit,
  })

  plan = plan_by_names(items, names) catch _ { return -1 }
  if plan.is_proven_best { plan.cost } else { -1 }
}

fn plan_by_names(items: [Item<Text>], names: [Text]) -> changeover.Plan<Text> {
  changeover.plan(items, (from, to) => ((names.find(from) else 0) - (names.find(to) else 0)).abs())
}

fn cost_of_cars(kinds: Size) -> Int {
  best_cost_by_names(kinds, 20_000, 5, at => at.pow(3) % 10_007)
}

fn are_names_quick() -> Bool {
  (cost, time) = time_of(() => cost_of_cars(256))

  // With 1,000 names, the lookups alone take several times as long. The last queue has far fewer
  // switches to choose from than pairs of kinds, so filling a whole table would be far slower.
  passes = [
    cost == 542_784,
    is_done_in(time * max_slowdown, 545_749, () => cost_of_cars(257)),
    is_done_in(time * max_slowdown * 5, 2_106_772, () => cost_of_cars(1_000)),
    is_done_in(
      time * max_slowdown,
      145_225,
      () => best_cost_by_names(2_000, 2_000, 2, at => 37 * at + 1_000),
    ),
  ]

  Console.print("256 names took {time}, and the cases passed: {passes}")
  not passes.has(false)
}

fn main() -> u8 {
  if are_names_quick() { 0 } else { 1 }
}
