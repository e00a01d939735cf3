// Runs whole shifts through a live queue, beside a slow model that's written from the rules alone.

import random
import ./changeover { ChangeRefusal, Cost, Item, LiveQueue, Refusal, default_budget }
import ./model { Color, Limit, mixed_items, random_items, uneven_cost }
import ./rules { is_allowed }
import ./test/support/widths { width_cost }

// Remembers every item that has arrived, and the order of those that have run.
type Shift { set_up: Int?, items: List<Item<Int>> = [], ran: List<Int> = [] }

fn Shift.allowed_orders(self) -> List<List<Int>> {
  model.allowed_orders_from(@items, @ran).map(order => copy order[@ran.size..])
}

fn Shift.cost_of(self, order: [Int], cost: fn(Int, Int) -> Cost) -> Int {
  var total = 0, last = @ran.last().map(number => @items[number].kind) else @set_up
  for number in order {
    kind = @items[number].kind
    if last is some(from) and from != kind { total += cost(from, kind) }
    last = kind
  }

  total
}

fn Shift.refusal(self, number: Int) -> Refusal? {
  if @ran.has(number) { return :not_waiting }
  item = @items.get(number) else return :not_waiting
  if number - @ran.size > item.earlier { return :too_early }
  for earlier, other in @items[..number] {
    if other.kind == item.kind and not @ran.has(earlier) { return :behind_its_kind }
  }

  if @allowed_orders().any(order => order[0] == number) { none } else { :strands_others }
}

// However it was chosen, an item runs after the earlier ones that have its kind at the time.
fn Shift.run(edit self, number: Int) {
  for earlier, other in @items[..number] {
    expect other.kind != @items[number].kind or @ran.has(earlier)
  }

  @ran.push(number)
}

// Where each item of `order` was in the standing order.
fn positions(order: [Int], standing: [Int]) -> List<Int> {
  order.map(number => standing.find(number) else panic("item {number} wasn't waiting"))
}

fn check_replan(
  edit queue: LiveQueue<Int>,
  shift: Shift,
  cost: pure fn(Int, Int) -> Cost,
  budget: Size,
) {
  standing = queue.order()
  found = queue.replan(cost, budget)
  expect queue.order() == found.order
  expect found.cost == shift.cost_of(found.order, cost)
  expect found.cost + found.saving == shift.cost_of(standing, cost)
  expect found.saving > 0 or found.order == standing

  kinds = found.order.map(number => shift.items[number].kind)
  expect found.runs.map(run => copy kinds[run.start..run.end])
    == kinds.chunks_by(kind => kind).map(run => copy run)
  expect found.runs.flat_map(run => List.filled(run.end - run.start, run.kind)) == kinds

  expect found.is_proven_best == (budget > 0 or standing.is_empty())
  if found.is_proven_best {
    scores = shift.allowed_orders().map(order => {
      (shift.cost_of(order, cost), model.distance_of(positions(order, standing)))
    })

    expect scores.min() == (found.cost, model.distance_of(positions(found.order, standing)))
  }
}

fn check_run(edit queue: LiveQueue<Int>, edit shift: Shift, number: Int) {
  standing = queue.order()
  expected = shift.refusal(number)
  queue.run(number) catch refusal {
    expect expected == refusal and queue.order() == standing
    return
  }

  expect expected is none
  shift.run(number)
  others = standing.filter(other => other != number)
  if shift.allowed_orders().has(others) { expect queue.order() == others }
}

fn check_change(edit queue: LiveQueue<Int>, edit shift: Shift, number: Int, kind: Int) {
  standing = queue.order()
  var changed = copy shift, expected: ChangeRefusal? = :not_waiting
  if 0 <= number < shift.items.size and not shift.ran.has(number) {
    changed.items[number].kind = kind
    expected = if changed.allowed_orders().is_empty() { :out_of_order } else { none }
  }

  queue.change_kind(number, kind) catch refusal {
    expect expected == refusal and queue.order() == standing
    return
  }

  expect expected is none
  shift = changed
  orders = shift.allowed_orders()
  if [standing, standing.sorted()].first_where(order => orders.has(order)) is some(order) {
    expect queue.order() == order
  }
}

// The model tries every order, so it can't have many items waiting.
const max_waiting = 6

// `name` and `change` count back from a number that's too large, so they also pick some that aren't
// waiting.
type Step =
  | add(Color, Limit, Limit)
  | replan
  | replan_roughly
  | run_first
  | name(Limit)
  | change(Limit, Color)

fn check_steps(set_up: Int?, costs: [u8; 16], steps: [Step]) {
  var queue = LiveQueue<Int>.new(set_up), shift = Shift { set_up }
  for step in steps {
    if step is :run_first or (step is :add(_, _, _) and queue.waiting_count() == max_waiting) {
      first = queue.order().first()
      expect queue.run_first() == first
      if first is some(number) { shift.run(number) }
    }

    match step {
      :add(kind, earlier, later) => {
        expected = queue.order() + [shift.items.size]
        expect queue.add(Item { kind, earlier, later }) == shift.items.size
        expect queue.order() == expected
        shift.items.push(Item { kind, earlier, later })
      }
      :replan => check_replan(edit queue, shift, (a, b) => costs[a * 4 + b], default_budget)
      :replan_roughly => check_replan(edit queue, shift, (a, b) => costs[a * 4 + b], 0)
      :run_first => {}
      :name(back) => check_run(edit queue, edit shift, shift.items.size - back)
      :change(back, kind) => check_change(edit queue, edit shift, shift.items.size - back, kind)
    }

    expect shift.allowed_orders().has(queue.order())
    expect queue.waiting_count() == shift.items.size - shift.ran.size
  }
}

test "any mix of steps does what the model says" (
  set_up: Color?,
  costs: [u8; 16],
  steps: List<Step>,
) {
  check_steps(set_up.map(kind => Int(kind)), costs, steps)
}

// Generated steps seldom fill the queue with tight limits, which is when naming an item is hard.
test "so does a long, busy shift with tight limits" (seed: u32, costs: [u8; 16]) {
  var rng = random.new(Int(seed))
  steps = List<Step>.filled_by(200, _ => match rng.below(10) {
    0..=3 => :add(rng.below(4), rng.below(6), rng.below(5))
    4 => :replan
    else => :name(rng.below(9))
  })

  check_steps(none, costs, steps)
}

// A change is only hard once replans and named items have taken the queue out of arrival order.
test "so does a long shift with many changes of kind" (seed: u32, costs: [u8; 16]) {
  var rng = random.new(Int(seed))
  steps = List<Step>.filled_by(100, _ => match rng.below(10) {
    0..=2 => :add(rng.below(4), rng.below(6), rng.below(6))
    3..=4 => :replan
    5 => :name(rng.below(9))
    else => :change(rng.below(9), rng.below(4))
  })

  check_steps(none, costs, steps)
}

// Runs a shift that's too large for the model. Each time, it names an item near the front, or runs
// the first if that's refused. Returns whether every replan was proven best.
fn run_long_shift(items: [Item<Int>], seen: Size, budget: Size) -> Bool {
  var rng = random.new(1), queue = LiveQueue<Int>.new(0), shift = Shift { set_up: 0 }
  var are_all_best = true
  while shift.ran.size < items.size {
    while shift.items.size < min(shift.ran.size + seen, items.size) {
      shift.items.push(items[queue.add(items[shift.items.size])])
    }

    if shift.ran.size % 20 == 0 {
      standing = queue.order()
      found = queue.replan(uneven_cost, budget)
      expect found.cost == shift.cost_of(found.order, uneven_cost)
      expect found.saving >= 0 and found.cost + found.saving == shift.cost_of(standing, uneven_cost)
      are_all_best = are_all_best and found.is_proven_best
    }

    standing = queue.order()
    named = standing[rng.below(min(standing.size, 12))]
    queue.run(named) catch _ {
      expect queue.order() == standing and queue.run_first() == standing[0]
    }

    shift.ran.push(if queue.order().has(named) { standing[0] } else { named })
    expect is_allowed(shift.items, shift.ran + queue.order())
  }

  are_all_best
}

test "with limits of 5, every replan is proven best, however far the items have slipped" {
  expect run_long_shift(random_items(1, 400, each(6, 10_000), 5, 5), 200, default_budget)
}

test "with wide limits, the standing order stays allowed" {
  items = mixed_items(1, 200, each(3, 40), each(12, 1_000))
  _ = run_long_shift(items, 80, budget: 0)
}

test "a replan that isn't proven best beats every order within 5 places of the standing one" {
  // After a rough replan and a few runs, the items stand far from their numbers.
  items = random_items(each(0..3), 150, 30, 40, 40)
  var queue = LiveQueue<Int>.new()
  for item in items { queue.add(item) }
  _ = queue.replan(width_cost, budget: 0)
  ran = List.filled_by(10, _ => queue.run_first() else panic("150 items were waiting"))

  var near: List<Item<Int>> = [Item { kind: items[ran[9]].kind, earlier: 0, later: 0 }]
  for at, number in queue.order() {
    slip = ran.size + at - number
    near.push(Item {
      kind: items[number].kind,
      earlier: min(40 + slip, 5),
      later: min(40 - slip, 5),
    })
  }

  best_near = changeover.plan(near, uneven_cost)
  found = queue.replan(uneven_cost)
  expect best_near.is_proven_best and not found.is_proven_best and found.cost <= best_near.cost
}
