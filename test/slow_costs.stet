// Checks that a slow `switch_cost` isn't asked about the same kinds over and over. It compares one
// plan's time with another's, so that the machine's speed doesn't matter. An argument says how many
// queues to draw.
import changeover { Cost, Item, LiveQueue, Places }
import random
import ./support/checks { all_seeds_pass, passes_in_time }

// The aim is twice as long at most. The rest is for a machine that gets busier during the test.
const max_slowdown = 3

fn time_of(work: fn() -> Int) -> (Int, Duration) {
  start = Clock.monotonic()
  (work(), Clock.monotonic() - start)
}

fn is_done_in(time: Duration, expected: Int, work: pure fn() -> Int) -> Bool {
  passes_in_time(time, () => work() == expected)
}

// Returns the cost of a plan that's proven best, or else -1.
fn best_cost_by_names(
  kinds: Size,
  size: Size,
  limit: Places,
  position_of: pure fn(Int) -> Int,
) -> Int {
  names = List<Text>.filled_by(kinds, at => "RAL {1_000 + at}")
  items = List.filled_by(size, at => Item<Text> {
    kind: names[position_of(at) % kinds],
    earlier: limit,
    later: limit,
  })

  plan = plan_by_names(items, names) catch _ { return -1 }
  if plan.is_proven_best { plan.cost } else { -1 }
}

fn plan_by_names(items: [Item<Text>], names: [Text]) -> changeover.Plan<Text> {
  changeover.plan(items, (from, to) => ((names.find(from) else 0) - (names.find(to) else 0)).abs())
}

fn cost_of_cars(kinds: Size) -> Int {
  best_cost_by_names(kinds, 20_000, 5, at => at.pow(3) % 10_007)
}

fn are_names_quick() -> Bool {
  (cost, time) = time_of(() => cost_of_cars(256))

  // With 1,000 names, the lookups alone take several times as long. The last queue has far fewer
  // switches to choose from than pairs of kinds, so filling a whole table would be far slower.
  passes = [
    cost == 542_784,
    is_done_in(time * max_slowdown, 545_749, () => cost_of_cars(257)),
    is_done_in(time * max_slowdown * 5, 2_106_772, () => cost_of_cars(1_000)),
    is_done_in(
      time * max_slowdown,
      145_225,
      () => best_cost_by_names(2_000, 2_000, 2, at => 37 * at + 1_000),
    ),
  ]

  Console.print("256 names took {time}, and the cases passed: {passes}")
  not passes.has(false)
}

const max_kinds = 2_000
type Kind = Int where 0 <= it < max_kinds

// Working out every pair's cost takes about this many rounds, however many kinds there are.
const rounds_for_all_pairs = 400_000_000

// If there's a `table`, it has a row for each kind to switch from.
data Prices { rounds: Size, table: List<Cost>? }

fn Prices.of(self, from: Kind, to: Kind) -> Cost {
  if @table is some(table) { return table.get(from * max_kinds + to) else 0 }
  slow_cost(from, to, @rounds)
}

fn slow_cost(from: Kind, to: Kind, rounds: Size) -> Cost {
  // With a fixed count, the compiler works out four of a table's cells in the time of one call.
  var hash = u64(from * max_kinds + to), left: Int = rounds
  while left > 0 {
    hash = (hash ^ (hash >> 29)) *% 0x9e37_79b9_7f4a_7c15
    left -= 1 + Int(hash % 64 == 0)
  }

  Int(hash % 1_000)
}

fn Prices.tabled(self, kinds: Size) -> Prices {
  var table = List<Cost>.filled(kinds * max_kinds, 0)
  for from in 0..kinds {
    for to in 0..kinds { table[from * max_kinds + to] = @of(from, to) }
  }

  Prices { ..self, table }
}

fn replan(edit queue: LiveQueue<Kind>, prices: Prices) -> Int {
  (queue.replan((from, to) => prices.of(from, to)).cost) catch _ { -1 }
}

fn cost_of_replan(queue: LiveQueue<Kind>, prices: Prices) -> Int {
  var replanned = copy queue
  replan(edit replanned, prices)
}

// A replan does all that a plan does. Half of the queues have had one before, with other costs, so
// they stand out of their order of arrival.
fn is_drawn_queue_quick(seed: Int) -> Bool {
  var rng = random.new(seed)
  kinds = [2 + rng.below(30), 200 + rng.below(400), max_kinds][seed % 3]
  (size, limit) = [(300_000, 1), (10_000, 5), (3_000, 10), (3_000, 3_000)][seed % 4]
  var queue = LiveQueue<Kind>.new(set_up: 0)
  for _ in 0..size {
    queue.add(Item { kind: rng.below(kinds), earlier: limit, later: limit })
  }

  if seed % 2 == 1 { _ = replan(edit queue, Prices { rounds: 1, table: none }) }

  prices = Prices { rounds: rounds_for_all_pairs / (kinds * kinds), table: none }
  (cost, time) = time_of(() => cost_of_replan(queue, prices.tabled(kinds)))
  Console.print("seed {seed}: {kinds} kinds with limits of {limit} took {time} with a table")
  is_done_in(time * max_slowdown, cost, () => cost_of_replan(queue, prices))
}

fn main() -> u8 {
  are_draws_quick = all_seeds_pass(6, is_drawn_queue_quick)
  if are_names_quick() and are_draws_quick { 0 } else { 1 }
}
