import ./model { Limit, Sample, letters, mixed_items, uneven_cost }
import ./numbered { Numbered }
import ./rules { is_allowed }
import ./test/support/widths { width_cost }

// The orders that start at each end of the range of kinds.
fn both_orders(items: [Item<Int>], cost: pure fn(Int, Int) -> Cost) -> List<List<Int>> {
  queue = Numbered.new(items, cost)
  ends = split_as_given(items, queue.jobs)
  distances = kind_distances(queue.jobs, queue.table, queue.cost)
  [true, false].map(starts_rising => sort(queue.jobs, ends, distances, starts_rising))
}

test "sorted blocks are always an allowed order" (sample: Sample) {
  for order in both_orders(sample.items(), (a, b) => sample.cost(a, b)) {
    expect model.allowed_orders(sample.items()).has(order)
  }
}

test "so are those of a long queue with mixed limits" {
  items = mixed_items(1, 500, each(2, 7, 200), each(3, 40, 1_000))
  expect both_orders(items, uneven_cost).all(order => is_allowed(items, order))
}

// Going wider is free, and going narrower has a fixed part.
fn one_way_cost(from: Int, to: Int) -> Cost {
  if from < to { 0 } else { 30 + from - to }
}

test "one of the orders is the planner's, even if a switch is free one way" (
  widths: List<u8>,
  limit: Limit,
  is_one_way: Bool,
) {
  var by_hand = List<u8>(), is_rising = true
  for block in widths.chunks(limit + 1) {
    by_hand.append(if is_rising { block.sorted() } else { block.sorted().reversed() })
    is_rising = not is_rising
  }

  items = widths.map(kind => Item<Int> { kind, earlier: limit, later: limit })
  orders =
    both_orders(items, (a, b) => if is_one_way { one_way_cost(a, b) } else { width_cost(a, b) })
  expect orders.any(order => order.map(index => widths[index]) == by_hand)
}

test "a block ends at an item that can't be late, and starts at one that can't be early" {
  var items = letters("cbafedihg", 9, 9)
  items[2].later = 0
  items[6].earlier = 0
  expect both_orders(items, width_cost).has([2, 1, 0, 3, 4, 5, 8, 7, 6])
}

test "kinds with the same width are left mixed" {
  expect both_orders(letters("acbdac", 9, 9), (a, b) => width_cost((a - 'a') / 2, (b - 'a') / 2))
    .has([0, 2, 4, 1, 3, 5])
}

test "an item that stands away from its own place has only what's left of its limits" {
  items = letters("abcd", 1, 1)
  expect split(items, [0, 1, 2, 3]) == [2, 4]
  expect split(items, [0, 2, 1, 3]) == [1, 3, 4]
}
