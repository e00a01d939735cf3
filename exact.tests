import ./model { Sample, flat_cost, letters, random_items, uneven_cost }
import ./numbered { Numbered }
import ./rules { Item, is_allowed }

fn solve(
  items: [Item<Int>],
  cost: pure fn(Int, Int) -> Cost,
  budget: Size = 2_000,
  max_bytes: Size = unlimited,
) -> List<Int>? {
  queue = Numbered.new(items, cost)
  var empty_table = CostTable.new(Size(jobs.kind_count(queue.jobs)))
  search(queue.jobs, edit empty_table, queue.cost, budget, max_bytes)
}

expect solve([], flat_cost) == some([])
expect solve(letters("abab", 1, 1), flat_cost) == some([0, 2, 1, 3])
expect solve(letters("abab", 0, 9), flat_cost) == some([0, 1, 2, 3])

test "it finds the best of all the allowed orders" (sample: Sample) {
  items = sample.items()
  order = solve(items, (a, b) => sample.cost(a, b)) else panic("it gave up")
  expect model.allowed_orders(items).has(order)
  score = (model.cost_of(items, order, (a, b) => sample.cost(a, b)), model.distance_of(order))
  expect score == model.best_score(items, (a, b) => sample.cost(a, b))
}

test "it finds the best order of a queue that's much longer than its limits" {
  (earlier, later) = each((1, 1), (1, 2), (2, 1), (2, 2))
  items = random_items(each(0..5), 11, 3, earlier, later)
  order = solve(items, uneven_cost) else panic("it gave up")
  score = (model.cost_of(items, order, uneven_cost), model.distance_of(order))
  expect is_allowed(items, order) and score == model.best_score(items, uneven_cost)
}

test "a job can cross the widest span, and a wider one is refused" {
  var items = letters("a" + "b".repeat(61) + "a", 1, 1)
  items[0].later = 61
  items[62].earlier = 62
  expect solve(items, flat_cost).map(order => model.cost_of(items, order, flat_cost)) == 1

  items = letters("a" + "b".repeat(63) + "a", 64, 64)
  expect solve(items, flat_cost) is none
}

test "a queue of one kind is solved whatever its limits" {
  expect solve(letters("a".repeat(500), Int.max_value(), Int.max_value()), flat_cost) is not none
}

test "it gives up when its budget runs out" {
  items = random_items(1, 300, 6, 4, 4)
  expect solve(items, flat_cost, budget: 1) is none
  expect solve(items, flat_cost, budget: 100) is not none
}

test "it gives up when its memory runs out, whatever its budget" {
  items = random_items(1, 300, 6, 4, 4)
  expect solve(items, flat_cost, budget: unlimited, max_bytes: 100_000) is none
  expect solve(items, flat_cost, budget: unlimited, max_bytes: 1_000_000) is not none
}

test "a longer queue may take more memory" {
  // With one kind, each place adds one step, and none is pruned.
  expect solve(letters("a".repeat(2_000), 1, 1), flat_cost, max_bytes: 70_000) is none
  expect solve(letters("a".repeat(9_000), 1, 1), flat_cost, max_bytes: 90_000) is not none
}

test "a long queue's best cost is the sum of its independent parts" {
  // Two fixed items are a wall that limits of 2 are too small to cross.
  wall = List.filled(2, Item<Int> { kind: 9, earlier: 0, later: 0 })
  var items = List<Item<Int>>(), expected = 0
  for seed in 0..4 {
    part = wall + random_items(seed, 8, 4, 2, 2) + wall
    (cost, _) = model.best_score(part, uneven_cost) else panic("a queue always has an order")
    items.append(part.repeat(100))
    expected += 100 * cost
  }

  order = solve(items, uneven_cost) else panic("it gave up")
  expect is_allowed(items, order) and model.cost_of(items, order, uneven_cost) == expected
}

test "limits of 5 need fewer than 2,000 states for each place, even if every kind differs" {
  // The queue is too short to use up what's saved at the start, so the budget is scaled down.
  items = List.filled_by(100, kind => Item<Int> { kind, earlier: 5, later: 5 })
  expect solve(items, uneven_cost, budget: 2_000 * items.size / (places_saved_up + items.size))
    is not none
}
