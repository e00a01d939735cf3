import ./rules { Places }

// Each item is written (width, earlier, later).
fn queue_with(set_up: Int?, items: [(Int, Places, Places)]) -> LiveQueue<Int> {
  var queue = LiveQueue<Int>.new(set_up)
  for (kind, earlier, later) in items { queue.add(Item { kind, earlier, later }) }
  queue
}

test "a live queue starts empty" {
  var queue = queue_with(each(none, some(10)), [])
  expect queue.order() == [] and queue.waiting_count() == 0 and queue.run_first() is none
}

test "items are numbered as they arrive, however many have run" {
  var queue = queue_with(none, [(10, 1, 1), (20, 1, 1)])
  expect queue.run_first() == 0
  expect queue.add(Item { kind: 10, earlier: Int.max_value(), later: Int.max_value() }) == 2
  expect queue.order() == [1, 2] and queue.waiting_count() == 2
  expect queue.run_first() == 1 and queue.run_first() == 2 and queue.run_first() is none
  expect queue.add(Item { kind: 10, earlier: 0, later: 0 }) == 3
}
