import sim
import tasks
import ./model { Sample, flat_cost, letters, mixed_items, random_items, uneven_cost }
import ./test/support/widths { cubes, width_cost, with_limits }

test "a plan has the order, its runs and the saving" {
  colors: List<Text> = ["red", "blue", "red", "blue", "blue"]
  found = plan(colors.map(kind => Item { kind, earlier: 1, later: 1 }), (_, _) => 10)
  expect found.order == [0, 2, 1, 3, 4]
  expect found.cost == 10 and found.saving == 20 and found.is_proven_best
}

test "the runs cover the new order, and arrange puts the caller's values in it" {
  found = plan(letters("abab", 1, 1), flat_cost)
  expect found.runs
    == [Run<Int> { kind: 'a', start: 0, end: 2 }, Run<Int> { kind: 'b', start: 2, end: 4 }]
  expect found.arrange([10, 11, 12, 13]) == [10, 12, 11, 13]
}

test "arrange refuses a list that the plan wasn't made for" {
  sim.allow_panics(2)
  found = plan(letters("abab", 1, 1), flat_cost)
  expect tasks.isolated(() => found.arrange([10, 11, 12, 13, 14])) fails
  expect tasks.isolated(() => found.arrange([10, 11, 12])) fails
}

test "an empty queue has an empty plan" {
  expect plan(letters("", 1, 1), flat_cost)
    == Plan<Int> { order: [], runs: [], cost: 0, saving: 0, is_proven_best: true }
}

test "nothing moves unless that saves something" {
  expect plan(letters("abab", 3, 3), (_, _) => 0, each(0, default_budget)).order == [0, 1, 2, 3]
}

fn up_is_dearer(from: Int, to: Int) -> Cost {
  if from < to { 10 } else { 1 }
}

test "only a change of kind costs anything, and its direction matters" {
  expect plan(letters("", 0, 0), up_is_dearer).cost == 0
  expect plan(letters("aaa", 0, 0), up_is_dearer).cost == 0
  expect plan(letters("aabbab", 0, 0), up_is_dearer).cost == 21
}

test "an item that can't move stands for the kind that's already loaded" {
  var items = letters("bab", 2, 2)
  expect plan(items, (from, _) => if from == 'a' { 1 } else { 5 }).order == [1, 0, 2]
  items[0].later = 0
  expect plan(items, (from, _) => if from == 'a' { 1 } else { 5 }).order == [0, 2, 1]
}

test "every plan keeps the rules, and one that's called best is" (
  sample: Sample,
  is_searched: Bool,
) {
  items = sample.items()
  found = plan(items, (a, b) => sample.cost(a, b), if is_searched { default_budget } else { 0 })
  original = List.filled_by(items.size, index => index)

  expect model.allowed_orders(items).has(found.order)
  expect found.cost == model.cost_of(items, found.order, (a, b) => sample.cost(a, b))
  expect found.cost + found.saving == model.cost_of(items, original, (a, b) => sample.cost(a, b))
  expect found.saving > 0 or found.order == original
  expect found.runs.flat_map(run => List.filled(run.end - run.start, run.kind))
    == found.arrange(items).map(item => item.kind)

  expect found.is_proven_best == (is_searched or items.is_empty())
  if found.is_proven_best {
    expect model.best_score(items, (a, b) => sample.cost(a, b))?.0 == found.cost
  }
}

fn picky_cost(from: Int, to: Int) -> Cost {
  if from == to { panic("asked for the cost of not switching") }
  uneven_cost(from, to)
}

test "switch_cost is only asked about two different kinds that are in the queue" {
  // No kind is a small number, so a kind's own number can't be mistaken for one.
  items = random_items(1, 400, each(5, 1_000), 2, 2)
    .map(item => Item<Int> { ..item, kind: 5_000 + 2 * item.kind })
  kinds = Set.of(items.map(item => item.kind))
  found = plan(items, (from, to) => {
    if not (kinds.has(from) and kinds.has(to)) { panic("asked about a kind that isn't there") }
    picky_cost(from, to)
  }, each(0, default_budget))

  expect found.saving > 0
}

test "costs are the same whether or not there are too many kinds for a table" {
  // The padding can't move, and switching to it or from it is free.
  padding =
    List.filled_by(each(0, 300, 2_100), n => Item<Int> { kind: 100 + n, earlier: 0, later: 0 })
  items = random_items(3, 9, 4, 2, 2)
  found =
    plan(items + padding, (a, b) => if max(a, b) >= 100 and a != b { 0 } else { picky_cost(a, b) })
  expect found.is_proven_best and model.best_score(items, uneven_cost)?.0 == found.cost
}

test "a huge cost can forbid a switch, as long as the original total fits" {
  forbidden = Int.max_value()
  found = plan(
    letters("abcab", 4, 4),
    (a, b) => if a > b and a - b == 1 { forbidden } else { 1 },
    each(0, default_budget),
  )
  expect found.cost <= 4
  expect plan(letters("ab", 1, 1), (_, _) => forbidden).cost == forbidden
  expect plan(letters("aba", 1, 1), (_, _) => forbidden) fails CostOverflow {}
}

test "with no limits, each kind gets one run, though that isn't proven best" {
  found = plan(random_items(1, 400, 12, Int.max_value(), Int.max_value()), flat_cost)
  expect found.runs.size == 12 and not found.is_proven_best
}

test "without the exact search, it still makes nine tenths of the best saving" {
  (kinds, earlier, later) = each((3, 12, 12), (6, 6, 6), (5, 20, 4), (5, 4, 20))
  items = random_items(7, 120, kinds, earlier, later)
  best = plan(items, uneven_cost)
  rough = plan(items, uneven_cost, budget: 0)
  expect best.is_proven_best and not rough.is_proven_best
  expect best.saving * 9 / 10 <= rough.saving <= best.saving
}

// A switch is free, cheap or all but forbidden.
fn extreme_cost(from: Int, to: Int) -> Cost {
  [0, 1, 7, Int.max_value() / 100][(from * 5 + to * 3) % 4]
}

test "mixed limits and extreme costs never make the greedy side beat the exact one" {
  items = mixed_items(each(0..4), 60, each(2, 5, 40), each(1, 6))
  best = plan(items, extreme_cost)
  rough = plan(items, extreme_cost, budget: 0)
  expect best.is_proven_best and best.cost <= rough.cost
  expect plan(items, extreme_cost, budget: 0) == rough
}

// The cost is worked out from the order, so this doesn't rest on what the plan says that it is.
fn score_of(items: [Item<Int>], found: Plan<Int>, cost: fn(Int, Int) -> Cost) -> (Int, Int) {
  (model.cost_of(items, found.order, cost), model.distance_of(found.order))
}

test "a long queue with few kinds and wide limits gets the best order there is" {
  (kinds, earlier, later) =
    each((2, 31, 31), (3, 10, 10), (3, 20, 20), (3, 31, 31), (3, 10, 31), (3, 31, 10), (4, 10, 10))
  items = random_items(earlier + later, 200, kinds, earlier, later)
  found = plan(items, uneven_cost)
  expect found.is_proven_best
  expect score_of(items, found, uneven_cost) == model.best_score_by_counts(items, uneven_cost)
}

test "so does one whose items have limits of their own, whatever the costs" (
  seed: u32,
  costs: [u8; 9],
) {
  items = mixed_items(Int(seed), 150, 3, 31)
  found = plan(items, (a, b) => costs[a * 3 + b])
  expect found.is_proven_best
  expect score_of(items, found, (a, b) => costs[a * 3 + b])
    == model.best_score_by_counts(items, (a, b) => costs[a * 3 + b])
}

test "so does one in which a rare kind fills the widest span" {
  // The common kind's windows are hardly narrowed, so the search uses the top bits of its sets.
  items = random_items(each(0..3), 600, 12, 31, 31)
    .map(item => Item<Int> { ..item, kind: max(item.kind - 9, 0) })

  found = plan(items, uneven_cost)
  expect found.is_proven_best
  expect score_of(items, found, uneven_cost) == model.best_score_by_counts(items, uneven_cost)
}

// Every fiftieth item is stock, which may run any number of places later.
fn cubes_with_stock(limit: Places) -> List<Item<Int>> {
  var items = with_limits<Int>(cubes(480, 20), limit)
  for at in 0..items.size by 50 { items[at].later = Int.max_value() }
  items
}

test "a queue of widths with limits of 5 gets its best order" {
  items = with_limits<Int>(cubes(480, 20), 5)
  expect items[..12].map(item => item.kind) == [0, 1, 8, 7, 4, 5, 16, 3, 12, 9, 0, 2]
  found = plan(items, width_cost)
  expect found.cost == 1_018 and found.saving == 2_174 and found.is_proven_best
}

test "a few items with no deadline don't make the plan dearer" {
  found = plan(cubes_with_stock(5), width_cost, each(default_budget, 1_000_000))
  expect found.cost <= 1_018

  // An order that costs 1,017 is allowed.
  expect found.cost <= 1_017 or not found.is_proven_best
}

test "items with no deadline save money when the others' limits are below 5" {
  expect plan(cubes_with_stock(3), width_cost).cost <= 1_400
}

test "with a budget of 0, a queue with stock still gets a plan" {
  items = cubes_with_stock(5)
  found = plan(items, width_cost, budget: 0)
  expect rules.is_allowed(items, found.order) and found.cost <= 3_192 and not found.is_proven_best
}

test "no plan is worse than the best order with the limits cut to 5" (
  seed: u32,
  costs: [u8; 25],
  loosened: [(u8, Places, Places); 4],
) {
  // The first item's lack of a deadline keeps the exact search from the queue as it's given.
  var items = mixed_items(Int(seed), 256, 25, 8)
  for (at, earlier, later) in loosened { items[at] = Item { ..items[at], earlier, later } }
  items[0] = Item { kind: 25, earlier: 0, later: Int.max_value() }
  cut = items.map(item => Item<Int> {
    ..item,
    earlier: min(item.earlier, 5),
    later: min(item.later, 5),
  })

  found = plan(items, (a, b) => costs[(a * 7 + b * b) % 25])
  best_cut = plan(cut, (a, b) => costs[(a * 7 + b * b) % 25])
  expect best_cut.is_proven_best and not found.is_proven_best
  expect score_of(items, found, (a, b) => costs[(a * 7 + b * b) % 25])
    <= score_of(cut, best_cut, (a, b) => costs[(a * 7 + b * b) % 25])
}

test "a live queue can be opened through this module, with or without a set-up kind" {
  var queue = each(LiveQueue<Text>.new(), LiveQueue<Text>.new(set_up: "red"))
  queue.add(Item { kind: "blue", earlier: 1, later: 1 })
  expect queue.run_first() == 0
}

test "kinds with a free switch between them stay mixed" {
  items = [10, 11, 10, 20, 11].map(kind => Item<Int> { kind, earlier: 4, later: 4 })
  found = plan(items, (from, to) => if max(from, to) == 11 { 0 } else { 10 })
  expect found.order == [0, 1, 2, 4, 3] and found.runs.size == 5
  expect found.cost == 10 and found.saving == 10 and found.is_proven_best
}

test "a queue whose own cost doesn't fit is refused, though another order's would" {
  items = [10, 20, 10].map(kind => Item<Int> { kind, earlier: 1, later: 1 })
  expect plan(items, model.down_is_forbidden) fails CostOverflow {}
  expect "{CostOverflow {}}" == "the queue's switching costs add up to more than an Int can hold"
}

test "arrange refuses a plan that was built by hand with a position outside the list" {
  sim.allow_panics(1)
  by_hand = Plan<Int> { order: [0, 2], runs: [], cost: 0, saving: 0, is_proven_best: false }
  expect tasks.isolated(() => by_hand.arrange([10, 11])) fails
}
