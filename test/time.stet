// Checks that the time of the greedy search and annealing doesn't hang on what the switches cost.
// It compares with an ordinary queue of the same size, so that the machine's speed doesn't matter.
import changeover { Cost, Item, Places }
import random
import tasks

const size = 50_000
const max_slowdown = 5

fn queue(kinds: Size, limit: Places) -> List<Item<Int>> {
  var rng = random.new(1)
  List.filled_by(size, _ => Item { kind: rng.below(kinds), earlier: limit, later: limit })
}

// The cost of each switch, by the kinds that it's from and to.
type Costs = Map<(Int, Int), Cost>

fn costs_by(kinds: Size, cost: fn(Int, Int) -> Cost) -> Costs {
  var costs = Costs()
  for from in 0..kinds {
    for to in 0..kinds { costs[(from, to)] = cost(from, to) }
  }

  costs
}

fn plan(items: [Item<Int>], costs: Costs) {
  _ = changeover.plan(items, (from, to) => costs.get((from, to)) else 0, budget: 0)
}

fn ordinary_time() -> Duration {
  start = Clock.monotonic()
  plan(queue(30, 40), costs_by(30, (from, to) => 1 + (from * 7 + to * 13 + from * to) % 10))
  Clock.monotonic() - start
}

fn is_planned_in(time: Duration, items: [Item<Int>], costs: Costs) -> Bool {
  tasks.isolated(
    limits: tasks.Limits { cpu: :total(time) },
    () => plan(items, costs),
  ) catch tasks.StopReport(report) {
    Log.line("stopped: {report}")
    return false
  }

  true
}

fn main() -> u8 {
  time = ordinary_time() * max_slowdown
  only_white_needs_a_purge = costs_by(30, (_, to) => if to == 0 { 90 } else { 0 })
  if is_planned_in(time, queue(30, 2_000), only_white_needs_a_purge) { 0 } else { 1 }
}
