import ./model
import ./rules { Places, is_allowed }
import ./test/support/widths { cubes, width_cost, with_limits }

// Each item is written (width, earlier, later).
fn queue_with(set_up: Int?, items: [(Int, Places, Places)]) -> LiveQueue<Int> {
  var queue = LiveQueue<Int>.new(set_up)
  for (kind, earlier, later) in items { queue.add(Item { kind, earlier, later }) }
  queue
}

test "a live queue starts empty" {
  var queue = queue_with(each(none, some(10)), [])
  expect queue.order() == [] and queue.waiting_count() == 0 and queue.run_first() is none
}

test "items are numbered as they arrive, however many have run" {
  var queue = queue_with(none, [(10, 1, 1), (20, 1, 1)])
  expect queue.run_first() == 0
  expect queue.add(Item { kind: 10, earlier: Int.max_value(), later: Int.max_value() }) == 2
  expect queue.order() == [1, 2] and queue.waiting_count() == 2
  expect queue.run_first() == 1 and queue.run_first() == 2 and queue.run_first() is none
  expect queue.add(Item { kind: 10, earlier: 0, later: 0 }) == 3
}

test "a replan counts the switch from the set-up kind, and a second one saves nothing" {
  var queue = queue_with(50, [(10, 3, 3), (50, 3, 3), (10, 3, 3), (50, 3, 3)])
  first = queue.replan(width_cost)
  expect first == Replan<Int> {
    order: [1, 3, 0, 2],
    runs: [Run { kind: 50, start: 0, end: 2 }, Run { kind: 10, start: 2, end: 4 }],
    cost: 40,
    saving: 120,
    is_proven_best: true,
  }

  expect queue.order() == first.order
  expect queue.replan(width_cost) == Replan { ..first, saving: 0 }
}

test "with no set-up kind, the first item is free" {
  var queue = queue_with(none, [(10, 3, 3), (50, 3, 3), (10, 3, 3), (50, 3, 3)])
  found = queue.replan(width_cost)
  expect found.order == [0, 2, 1, 3] and found.cost == 40 and found.saving == 80
}

test "replanning again and again doesn't put an item off past its limit" {
  var queue = queue_with(10, [(50, 2, 2), (10, 2, 2)])
  for (order, cost, saving) in [
    ([1, 0], 40, 40),
    ([2, 0], 40, 40),
    ([0, 3], 80, 0),
    ([3, 4], 40, 0),
  ] {
    found = queue.replan(width_cost)
    expect found.order == order and found.cost == cost and found.saving == saving
    expect queue.run_first() == order[0]
    queue.add(Item { kind: 10, earlier: 2, later: 2 })
  }
}

test "with nothing waiting, a replan is empty and best" {
  var queue = queue_with(each(none, some(10)), [])
  expect queue.replan(width_cost, each(0, default_budget))
    == Replan<Int> { order: [], runs: [], cost: 0, saving: 0, is_proven_best: true }
}

test "a replan whose cost doesn't fit is refused, and changes nothing" {
  var queue = queue_with('A', [('B', 0, 0), ('C', 0, 0)])
  expect queue.replan(dear_from_a_to_b) fails CostOverflow {}
  expect queue.order() == [0, 1] and queue.run_first() == 0
  found = queue.replan(dear_from_a_to_b)
  expect found.order == [1] and found.cost == 1
}

fn dear_from_a_to_b(from: Int, to: Int) -> Cost {
  if from == 'A' and to == 'B' { Int.max_value() } else { 1 }
}

test "switch_cost is only asked about the waiting kinds and the one that the line is on" {
  var queue = queue_with(1, [(2, 9, 9), (3, 9, 9), (4, 9, 9), (5, 9, 9), (4, 9, 9), (3, 9, 9)])
  expect queue.run_first() == 0 and queue.run_first() == 1
  found = queue.replan((from, to) => {
    if from == to or min(from, to) < 3 { panic("asked about a switch that can't happen") }
    1
  }, each(0, default_budget))

  expect found.order[0] == 5 and found.cost == 2
}

test "a whole queue gets the order that `plan` gives it, and keeps it as it runs" {
  items = with_limits<Int>(cubes(480, 20), 5)
  var queue = LiveQueue<Int>.new(), ran = List<Int>()
  for item in items { queue.add(item) }
  first = queue.replan(width_cost)
  expect first.order == changeover.plan(items, width_cost).order
  expect first.cost == 1_018 and first.saving == 2_174

  while queue.waiting_count() > 0 {
    for _ in 0..40 {
      ran.push(queue.run_first() else panic("480 is a multiple of 40"))
    }

    standing = queue.order()
    found = queue.replan(width_cost)
    expect found.is_proven_best and found.saving == 0
    expect found.order == standing and queue.order() == standing
  }

  expect model.cost_of(items, ran, width_cost) == 1_018
}

test "a queue that's seen 30 items at a time keeps its limits, and costs little more" {
  items = with_limits<Int>(cubes(480, 20), 5)
  var queue = LiveQueue<Int>.new(), ran = List<Int>()
  while ran.size < items.size {
    for item in items[ran.size + queue.waiting_count()..].first_items(30 - queue.waiting_count()) {
      queue.add(item)
    }

    expect queue.replan(width_cost).is_proven_best
    for _ in 0..5 {
      ran.push(queue.run_first() else panic("480 is a multiple of 5"))
    }
  }

  expect is_allowed(items, ran) and queue.run_first() is none
  expect 1_018 <= model.cost_of(items, ran, width_cost) <= 1_100
}

test "a named item is refused for the first reason that applies, and otherwise runs" {
  var queue = queue_with(none, [(10, 3, 3), (20, 3, 0), (10, 3, 3), (25, 1, 3), (40, 9, 9)])
  expect queue.run(each(5, -1)) fails :not_waiting
  expect queue.run(3) fails :too_early
  expect queue.run(2) fails :behind_its_kind
  expect queue.order() == [0, 1, 2, 3, 4]

  queue.run(4)
  expect queue.order()[0] == 1
  expect queue.run(4) fails :not_waiting
  expect queue.run(0) fails :strands_others
  found = queue.replan(width_cost)
  expect found.order == [1, 3, 0, 2] and found.cost == 40
}

test "an item is refused if the others could each be on time, but not all at once" {
  var queue = queue_with(none, [(10, 2, 1), (20, 2, 0), (30, 2, 2)])
  expect queue.run(2) fails :strands_others
  queue.run(1)
  expect queue.order() == [0, 2]
  expect queue.run_first() == 0 and queue.run_first() == 2 and queue.run_first() is none
  found = queue.replan(width_cost)
  expect found.order == [] and found.cost == 0 and found.is_proven_best
}

test "an item that could wait is no help if a later one of its kind can't" {
  var queue = queue_with(none, [(10, 9, 9), (10, 9, 0), (30, 9, 9)])
  expect queue.run(2) fails :strands_others
}

test "each refusal says why" {
  expect Refusal.all.map(refusal => "{refusal}") == [
    "the item isn't waiting",
    "the item would run too early",
    "an earlier item of its kind is waiting",
    "the other waiting items would be left with no allowed order",
  ]
}

test "a shift can cost more than the order of arrival, though each replan is best" {
  var queue = queue_with(14, [(20, 1, 1), (10, 1, 1)])
  first = queue.replan(width_cost)
  expect first.is_proven_best and first.saving == 2
  expect queue.run_first() == 1 and queue.run_first() == 0
  queue.add(Item { kind: 10, earlier: 1, later: 1 })
  expect first.cost + queue.replan(width_cost).cost == 24
}

test "a replan counts a changed item as its new kind" {
  var queue = queue_with(10, [(10, 2, 2), (50, 2, 2), (10, 2, 2)])
  queue.change_kind(1, 10)
  expect queue.replan(width_cost) == Replan<Int> {
    order: [0, 1, 2],
    runs: [Run { kind: 10, start: 0, end: 3 }],
    cost: 0,
    saving: 0,
    is_proven_best: true,
  }
}

// Items 1 and 3 are 50s, and have been planned ahead of items 0 and 2, which are 10s.
fn replanned_queue() -> LiveQueue<Int> {
  var queue = queue_with(50, [(10, 3, 3), (50, 3, 3), (10, 3, 3), (50, 3, 3)])
  expect queue.replan(width_cost).order == [1, 3, 0, 2]
  queue
}

test "a change leaves the standing order alone until the next replan" {
  var queue = replanned_queue()
  queue.change_kind(2, 60)
  expect queue.order() == [1, 3, 0, 2]
  expect queue.replan(width_cost) == Replan<Int> {
    order: [1, 3, 2, 0],
    runs: [
      Run { kind: 50, start: 0, end: 2 },
      Run { kind: 60, start: 2, end: 3 },
      Run { kind: 10, start: 3, end: 4 },
    ],
    cost: 60,
    saving: 30,
    is_proven_best: true,
  }
}

test "a changed item keeps the limits that it arrived with" {
  for (later, order, cost, saving) in [(2, [1, 2, 0], 40, 40), (1, [0, 1, 2], 80, 0)] {
    var queue = queue_with(10, [(10, 0, later), (10, 2, 2), (10, 2, 2)])
    queue.change_kind(0, 50)
    found = queue.replan(width_cost)
    expect found.order == order and found.cost == cost and found.saving == saving
    expect found.is_proven_best
  }
}

test "an item can be changed until it runs, and the line is then on its last kind" {
  var queue = queue_with(none, [(10, 0, 0), (30, 0, 0)])
  queue.change_kind(0, 40)
  queue.change_kind(0, 25)
  queue.change_kind(1, 30)
  expect queue.run_first() == 0
  expect queue.change_kind(each(0, 2, -1, Int.min_value(), Int.max_value()), 30) fails :not_waiting
  found = queue.replan(width_cost)
  expect found.order == [1] and found.cost == 5 and found.is_proven_best
  expect queue.add(Item { kind: 10, earlier: 0, later: 0 }) == 2
}

test "a named item no longer waits for one that has left its kind" {
  var queue = queue_with(none, [(10, 3, 3), (10, 3, 3)])
  expect queue.run(1) fails :behind_its_kind
  queue.change_kind(0, 20)
  queue.run(1)
  found = queue.replan(width_cost)
  expect found.order == [0] and found.cost == 10 and found.is_proven_best
}

test "a named item waits for one that has joined its kind" {
  var queue = queue_with(none, [(20, 3, 3), (10, 3, 3)])
  queue.change_kind(0, 10)
  expect queue.run(1) fails :behind_its_kind
}

test "a change can make a replan's cost fit" {
  var queue = queue_with('A', [('B', 0, 0), ('C', 0, 0)])
  expect queue.replan(dear_from_a_to_b) fails CostOverflow {}
  queue.change_kind(0, 'C')
  found = queue.replan(dear_from_a_to_b)
  expect found.order == [0, 1] and found.runs == [Run<Int> { kind: 'C', start: 0, end: 2 }]
  expect found.cost == 1 and found.is_proven_best
}

test "an item may take the kind of later ones that were planned ahead of it" {
  var queue = replanned_queue()
  queue.change_kind(0, 50)
  expect queue.order().filter(number => number != 2) == [0, 1, 3]
  found = queue.replan(width_cost)
  expect found.order == [0, 1, 3, 2] and found.cost == 40
}

test "an item may take the kind of earlier ones that were planned behind it" {
  var queue = replanned_queue()
  queue.change_kind(3, 10)
  found = queue.replan(width_cost)
  expect found.order == [1, 0, 2, 3] and found.cost == 40
}

test "a change may move an item that has neither the old kind nor the new one" {
  var queue = queue_with(30, [(10, 0, 2), (30, 1, 0), (20, 1, 0)])
  expect queue.replan(width_cost).order == [1, 2, 0]
  queue.change_kind(0, 30)
  expect queue.order() == [0, 1, 2]
  found = queue.replan(width_cost)
  expect found.cost == 10 and found.saving == 0
}

test "a change that would leave no allowed order is refused, and changes nothing" {
  var queue = queue_with(none, [(10, 2, 2), (20, 2, 0), (30, 2, 2)])
  queue.run(2)
  expect queue.order() == [1, 0]
  before = queue.replan(width_cost)
  expect queue.change_kind(0, 20) fails :out_of_order
  expect queue.change_kind(1, 10) fails :out_of_order
  expect queue.order() == [1, 0] and queue.replan(width_cost) == before and before.cost == 20

  queue.change_kind(0, 30)
  expect queue.order() == [1, 0]
}

test "an item may take the kind of a later one that has already run" {
  var queue = replanned_queue()
  expect queue.run_first() == 1 and queue.run_first() == 3
  queue.change_kind(0, 50)
  found = queue.replan(width_cost)
  expect found.order == [0, 2] and found.cost == 40 and found.runs[0].kind == 50
  queue.run(0)
}

test "each refused change says why" {
  expect ChangeRefusal.all.map(refusal => "{refusal}") == [
    "the item isn't waiting",
    "the waiting items of that kind wouldn't stand in order of arrival",
  ]
}

test "a replan doesn't fail just because the order of arrival's cost wouldn't fit" {
  var queue = queue_with(10, [(10, 1, 1), (20, 1, 1), (10, 1, 1)])
  first = queue.replan(width_cost)
  expect first.order == [0, 2, 1] and first.cost == 10
  second = queue.replan(model.down_is_forbidden, budget: 0)
  expect second.order == [0, 2, 1] and second.cost == 1 and second.saving == 0
  expect not second.is_proven_best
}

test "replans and changes work once the order of arrival is no longer allowed" {
  var queue = queue_with(none, [(10, 4, 4), (20, 4, 0), (40, 4, 4), (30, 4, 4), (50, 4, 4)])
  queue.run(4)
  expect queue.order() == [1, 0, 2, 3]
  first = queue.replan(width_cost)
  expect first.order == [1, 0, 3, 2] and first.cost == 70 and first.saving == 10

  queue.change_kind(3, 40)
  expect queue.order() == [1, 0, 2, 3]
  second = queue.replan(width_cost)
  expect second.cost == 70 and second.saving == 0
}

test "a copy of a queue is replanned and run without changing the original" {
  original = queue_with(10, [(10, 1, 1), (20, 1, 1), (10, 1, 1)])
  var trial = copy original
  _ = trial.replan(width_cost)
  expect trial.run_first() == 0
  expect trial.order() == [2, 1] and original.order() == [0, 1, 2]
}

test "a second replan can keep the order and no longer call it best" {
  var queue = LiveQueue<Int>.new()
  for item in with_limits<Int>(cubes(1_000, 4), 16) { queue.add(item) }
  first = queue.replan(width_cost)
  expect first.cost == 128 and first.is_proven_best
  expect queue.replan(width_cost) == Replan { ..first, saving: 0, is_proven_best: false }
}
