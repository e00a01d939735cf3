// Checks that the time of the greedy search and annealing doesn't hang on what the switches cost.
// It compares with an ordinary queue of the same size, so that the machine's speed doesn't matter.
import changeover { Cost, Item, Places }
import random
import ./support/checks { all_seeds_pass, passes_in_time }

const size = 50_000
const max_slowdown = 8

fn queue(kinds: Size, limit: Places) -> List<Item<Int>> {
  var rng = random.new(1)
  List.filled_by(size, _ => Item { kind: rng.below(kinds), earlier: limit, later: limit })
}

// The cost of each switch, by the kinds that it's from and to.
type Costs = Map<(Int, Int), Cost>

fn costs_by(kinds: Size, cost: fn(Int, Int) -> Cost) -> Costs {
  var costs = Costs()
  for from in 0..kinds {
    for to in 0..kinds { costs[(from, to)] = cost(from, to) }
  }

  costs
}

fn plan(items: [Item<Int>], costs: Costs) {
  _ = changeover.plan(items, (from, to) => costs.get((from, to)) else 0, budget: 0)
}

fn ordinary_time() -> Duration {
  start = Clock.monotonic()
  plan(queue(30, 40), costs_by(30, (from, to) => 1 + (from * 7 + to * 13 + from * to) % 10))
  Clock.monotonic() - start
}

fn is_planned_in(time: Duration, items: [Item<Int>], costs: Costs) -> Bool {
  passes_in_time(time, () => {
    plan(items, costs)
    true
  })
}

type Pattern = within_a_family | to_a_darker_color | to_most_colors | at_random

// Some switches are free or nearly so, and the rest are dear.
fn is_drawn_queue_planned_in(time: Duration, seed: Int) -> Bool {
  var rng = random.new(seed)
  kinds = 16 + rng.below(25)
  limit = [200, 2_000, Int.max_value()][rng.below(3)]
  cheap = if rng.chance(0.7) { 0 } else { 1 }
  groups = 2 + rng.below(3)
  costs = costs_by(kinds, (from, to) => {
    is_cheap = match Pattern.all[seed % Pattern.all.size] {
      :within_a_family => from % groups == to % groups
      :to_a_darker_color => from < to
      :to_most_colors => to >= groups
      :at_random => rng.below(groups) > 0
    }

    if is_cheap { cheap } else { 100 }
  })

  is_planned_in(time, queue(kinds, limit), costs)
}

fn main() -> u8 {
  time = ordinary_time() * max_slowdown
  only_white_needs_a_purge = costs_by(30, (_, to) => if to == 0 { 90 } else { 0 })
  if not is_planned_in(time, queue(30, 2_000), only_white_needs_a_purge) { return 1 }

  if all_seeds_pass(8, seed => is_drawn_queue_planned_in(time, seed)) { 0 } else { 1 }
}
