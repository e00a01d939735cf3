// Checks that replanning as items arrive doesn't leave a dearer order than replanning once. An
// argument says how many shifts to draw.
import changeover { Cost, Item, LiveQueue, Places, default_budget }
import random
import ./support/checks { all_seeds_pass, is_at_most }
import ./support/widths { Width, cubes, width_cost, with_limits }

// On a circle, many kinds tie for being the farthest from another.
data Prices { circle: Width? = none, budget: Size = default_budget }

fn Prices.of(self, from: Width, to: Width) -> Cost {
  distance = width_cost(from, to)
  if @circle is some(circle) { min(distance, (circle - distance).abs()) } else { distance }
}

fn replan(edit queue: LiveQueue<Width>, prices: Prices = Prices {}) -> Int {
  queue.replan((from, to) => prices.of(from, to), prices.budget).cost
}

fn cost_of_last_replan(items: [Item<Width>], batch_size: Size) -> Int {
  var queue = LiveQueue<Width>.new(), cost = 0
  for batch in items.chunks(batch_size) {
    for item in batch { queue.add(item) }
    cost = replan(edit queue)
  }

  cost
}

// A new queue in which the waiting items stand in their order of arrival, with what's left of their
// limits. Returns none if that order isn't allowed.
fn as_they_arrived(items: [Item<Width>], waiting: [Int], set_up: Width?) -> LiveQueue<Width>? {
  var queue = LiveQueue<Width>.new(set_up)
  for at, number in waiting.sorted() {
    slip = items.size - waiting.size + at - number
    item = items[number]
    later = try Places.of(item.later - slip)
    queue.add(Item { kind: item.kind, earlier: item.earlier + slip, later })
  }

  queue
}

fn is_drawn_shift_cheap(seed: Int) -> Bool {
  var rng = random.new(seed)
  kinds = [4, 30, 1_000][seed % 3]
  limit = [17, 40, 100, 300][seed % 4]
  prices = Prices {
    circle: if rng.chance(0.3) { kinds } else { none },
    budget: [0, 50, default_budget][rng.below(3)],
  }

  has_rush_orders = rng.chance(0.3)
  var queue = LiveQueue<Width>.new(), items = List<Item<Width>>(), on: Width? = none
  for round in 0..5 {
    for _ in 0..20 + rng.below(80) {
      later = if has_rush_orders and rng.chance(0.02) { 0 } else { limit }
      items.push(Item { kind: rng.below(kinds), earlier: limit, later })
      queue.add(items[items.size - 1])
    }

    in_turn = as_they_arrived(items, queue.order(), on)
    cost = replan(edit queue, prices)
    if in_turn is some(other) {
      var fresh = copy other
      most = replan(edit fresh, prices)
      if not is_at_most("seed {seed}, round {round}", cost, most) { return false }
    }

    for _ in 0..rng.below(2) * rng.below(20) { on = items[queue.run_first() else break].kind }
  }

  true
}

fn main() -> u8 {
  is_best = is_at_most("4 widths", cost_of_last_replan(with_limits(cubes(1_000, 4), 17), 500), 119)
  if all_seeds_pass(12, is_drawn_shift_cheap) and is_best { 0 } else { 1 }
}
