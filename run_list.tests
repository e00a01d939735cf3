import random
import ./model { Sample, flat_cost, letters, mixed_items, uneven_cost }
import ./numbered { Numbered }
import ./rules { is_allowed }

type Reckless { rng: random.Rng }

Reckless is Judge {
  fn piece_size(edit self, run_size: Int) -> Int { 1 + @rng.below(run_size) }
  fn score(edit self, _cost_change: i128, _is_homeward: Bool) -> F64 { @rng.float() - 0.5 }
}

// Makes just one move, the one that's offered after `skip` others, and notes what it was told.
type OneMove { skip: Int, cost_change: i128 = 0, is_homeward: Bool = false }

OneMove is Judge {
  fn piece_size(edit self, run_size: Int) -> Int { run_size }

  fn score(edit self, cost_change: i128, is_homeward: Bool) -> F64 {
    @skip -= 1
    if @skip != -1 { return 1.0 }
    @cost_change = cost_change
    @is_homeward = is_homeward
    0.0
  }
}

test "any moves at all keep the order allowed" {
  items = mixed_items(1, 200, each(2, 5, 60), each(2, 10, 300))
  queue = Numbered.new(items, uneven_cost)
  (slots, start) = of(queue.jobs, queue.jobs.map(job => job.index))
  var list = start, judge = Reckless { rng: random.new(2) }
  for _ in 0..20 {
    list.stir(slots, queue.table, queue.cost, edit judge)
    expect is_allowed(items, list.order(slots))
    expect list.runs.size == list.order(slots).chunks_by(index => items[index].kind).size
  }

  expect model.distance_of(list.order(slots)) > 0
}

fn squared_distance(order: [Int]) -> Int {
  List.filled_by(order.size, place => (place - order[place]).pow(2)).sum()
}

test "a move does what the judge was told" (sample: Sample, pick: u16, skip: model.Limit) {
  items = sample.items()
  orders = model.allowed_orders(items)
  order = orders[Int(pick) % orders.size]
  queue = Numbered.new(items, (a, b) => sample.cost(a, b))
  (slots, start) = of(queue.jobs, order)
  expect start.order(slots) == order

  var list = start, judge = OneMove { skip }
  list.stir(slots, queue.table, queue.cost, edit judge)
  new_cost = model.cost_of(items, list.order(slots), (a, b) => sample.cost(a, b))
  expect orders.has(list.order(slots))
  expect new_cost - model.cost_of(items, order, (a, b) => sample.cost(a, b)) == judge.cost_change
  expect (squared_distance(list.order(slots)) < squared_distance(order)) == judge.is_homeward
  expect list.switch_costs(queue.table, queue.cost).sum() == new_cost
}

test "as much of a run moves as the limits allow" {
  queue = Numbered.new(letters("aaab", 2, 9), flat_cost)
  (slots, start) = of(queue.jobs, [0, 1, 2, 3])
  var list = start, judge = OneMove { skip: 0 }
  list.stir(slots, queue.table, queue.cost, edit judge)
  expect list.order(slots) == [0, 3, 1, 2]
}
