import ./jobs { without_long_jumps }
import ./model { Sample, flat_cost, letters, mixed_items, uneven_cost }
import ./numbered { Numbered }
import ./rules { is_allowed }

// With no rule, this follows the habit.
fn order_of(queue: Numbered, rule: Rule?) -> List<Int> {
  match rule {
    some(chosen) => build(queue.jobs, queue.table, queue.cost, chosen)
    none => follow_habit(queue.jobs, queue.table, queue.cost)
  }
}

test "a greedy order is always allowed" (sample: Sample, rule: Rule?, is_limited: Bool) {
  var queue = Numbered.new(sample.items(), (a, b) => sample.cost(a, b))
  if is_limited { queue.jobs = without_long_jumps(queue.jobs) }
  expect model.allowed_orders(sample.items()).has(order_of(queue, rule))
}

test "a greedy order of a long queue with mixed limits is allowed" {
  items = mixed_items(1, 500, each(2, 7, 200), each(3, 40, 1_000))
  queue = Numbered.new(items, uneven_cost)
  expect Rule.all.all(rule => is_allowed(items, order_of(queue, rule)))
  expect is_allowed(items, order_of(queue, none))
}

test "a run lasts until another job is due, or the next of its kind isn't ready" {
  expect order_of(Numbered.new(letters("abaaa", 9, 2), flat_cost), :most_urgent) == [0, 2, 3, 1, 4]
  expect order_of(Numbered.new(letters("abaca", 1, 9), flat_cost), :most_urgent) == [0, 2, 1, 3, 4]
}

test "each rule chooses its own next kind" {
  // The first job is fixed. From it, b costs 9, c costs 2, and d costs 3 for two jobs.
  var items = letters("abcdd", 9, 9)
  items[0].later = 0
  items[1].later = 1
  costs = [0, 9, 2, 3]
  (rule, second) = each((Rule.most_urgent, 1), (Rule.cheapest, 2), (Rule.cheapest_per_job, 3))
  expect order_of(Numbered.new(items, (_, to) => costs[to - 'a']), rule)[1] == second
}

test "the habit takes the cheapest item that some allowed order goes on with" (
  sample: Sample,
  is_mostly_free: Bool,
) {
  // With only two costs, many switches tie with staying on a kind.
  costs = sample.costs.map(cost => if is_mostly_free { cost % 2 } else { cost })
  items = sample.items()
  order = order_of(Numbered.new(items, (a, b) => price(costs, a, b)), none)

  var orders = model.allowed_orders(items)
  for place, index in order {
    kind = items[if place == 0 { 0 } else { order[place - 1] }].kind
    choices = orders.map(other => other[place])
    expect choices.min_by(next => (price(costs, kind, items[next].kind), next)) == index
    orders.retain(other => other[place] == index)
  }
}

fn price(costs: [u8], from: Int, to: Int) -> Cost {
  if from == to { 0 } else { costs[from * 4 + to] }
}

test "the habit tells the largest costs apart" {
  expect order_of(Numbered.new(letters("abc", 9, 9), (_, to) => Int.max_value() - to), none)
    == [0, 2, 1]
}
