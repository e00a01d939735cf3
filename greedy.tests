import ./jobs { without_long_jumps }
import ./model { Sample, flat_cost, letters, mixed_items, uneven_cost }
import ./numbered { Numbered }
import ./rules { Item, is_allowed }

fn order_by(rule: Rule, items: [Item<Int>], cost: pure fn(Int, Int) -> Cost) -> List<Int> {
  queue = Numbered.new(items, cost)
  build(queue.jobs, queue.table, queue.cost, rule)
}

test "a greedy order is always allowed" (sample: Sample, rule: Rule, is_limited: Bool) {
  queue = Numbered.new(sample.items(), (a, b) => sample.cost(a, b))
  order = build(
    if is_limited { without_long_jumps(queue.jobs) } else { queue.jobs },
    queue.table,
    queue.cost,
    rule,
  )
  expect model.allowed_orders(sample.items()).has(order)
}

test "a greedy order of a long queue with mixed limits is allowed" {
  items = mixed_items(1, 500, each(2, 7, 200), each(3, 40, 1_000))
  expect is_allowed(items, order_by(each(Rule.all), items, uneven_cost))
}

test "a run lasts until another job is due, or the next of its kind isn't ready" {
  expect order_by(:most_urgent, letters("abaaa", 9, 2), flat_cost) == [0, 2, 3, 1, 4]
  expect order_by(:most_urgent, letters("abaca", 1, 9), flat_cost) == [0, 2, 1, 3, 4]
}

test "each rule chooses its own next kind" {
  // The first job is fixed. From it, b costs 9, c costs 2, and d costs 3 for two jobs.
  var items = letters("abcdd", 9, 9)
  items[0].later = 0
  items[1].later = 1
  costs = [0, 9, 2, 3]
  (rule, second) = each((Rule.most_urgent, 1), (Rule.cheapest, 2), (Rule.cheapest_per_job, 3))
  expect order_by(rule, items, (_, to) => costs[to - 'a'])[1] == second
}

test "the habit takes the cheapest item that some allowed order goes on with" (
  sample: Sample,
  is_mostly_free: Bool,
) {
  // With only two costs, many switches tie with staying on a kind.
  costs = sample.costs.map(cost => if is_mostly_free { cost % 2 } else { cost })
  items = sample.items()
  order = order_by(:habit, items, (a, b) => price(costs, a, b))

  var orders = model.allowed_orders(items)
  for place, index in order {
    kind = items[if place == 0 { 0 } else { order[place - 1] }].kind
    choices = orders.map(other => other[place])
    expect choices.min_by(next => (price(costs, kind, items[next].kind), next)) == index
    orders.retain(other => other[place] == index)
  }
}

fn price(costs: [u8], from: Int, to: Int) -> Cost {
  if from == to { 0 } else { costs[from * 4 + to] }
}

test "the habit tells the largest costs apart" {
  expect order_by(:habit, letters("abc", 9, 9), (_, to) => Int.max_value() - to) == [0, 2, 1]
}
