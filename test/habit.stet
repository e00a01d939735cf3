// Checks plans for many kinds and wide limits against an operator's habit, which is to start with
// the first item, and then always run the one that's cheapest to switch to. An argument says
// how many queues to draw.
import changeover { Cost, Item, Places }
import random
import ./support/checks { all_seeds_pass }

// `plan` is proved never to panic for its call here, so looking up a cost can't overflow.
const max_size = 2_000
type Kind = Int where 0 <= it < max_size

const no_limit = Int.max_value()

// `costs` has a row for each kind to switch from.
data Queue { items: List<Item<Kind>>, costs: List<Cost> }

fn Queue.new(take items: List<Item<Kind>>, cost: fn(Int, Int) -> Cost) -> Queue {
  costs = List<Cost>.filled_by(max_size * max_size, cell => {
    (from, to) = (cell / max_size, cell % max_size)
    if from == to { 0 } else { cost(from, to) }
  })

  Queue { items, costs }
}

fn Queue.cost(self, from: Kind, to: Kind) -> Cost { @costs.get(from * max_size + to) else 0 }

// The last place that each item may take, and still leave room for the later ones of its kind.
fn last_places(items: [Item<Kind>]) -> List<Int> {
  var last = List.filled(items.size, 0), of_next = List.filled(max_size, items.size)
  for at, item in reverse items {
    last[at] = min(at.saturating_add(item.later), of_next[item.kind] - 1)
    of_next[item.kind] = last[at]
  }

  last
}

// The waiting items with which some allowed order goes on, from the earliest.
fn choices(items: [Item<Kind>], last: [Int], waiting: [Int]) -> List<Int> {
  place = items.size - waiting.size
  var due_at = List.filled(items.size, 0)
  for at in waiting { due_at[last[at]] += 1 }

  // The items that are due by `full` need every place up to it.
  var full = place, due = due_at[place]
  while due <= full - place {
    full += 1
    due += due_at[full]
  }

  var is_behind = List.filled(max_size, false)
  waiting.filter(at => {
    not replace(edit is_behind[items[at].kind], true)
      and at - place <= items[at].earlier
      and last[at] <= full
  })
}

fn Queue.cost_by_habit(self) -> Int {
  last = last_places(@items)
  var waiting = List.filled_by(@items.size - 1, at => at + 1), kind = @items[0].kind, total = 0
  while not waiting.is_empty() {
    next = choices(@items, last, waiting).min_by(at => @cost(kind, @items[at].kind))
      else panic("some allowed order always goes on")
    total += @cost(kind, @items[next].kind)
    kind = @items[next].kind
    waiting.retain(at => at != next)
  }

  total
}

// If the habit's cost is `known`, this checks the model of it too.
fn is_plan_near(name: Str, queue: Queue, known: Int? = none) -> Bool {
  cost = changeover.plan(queue.items, (from, to) => queue.cost(from, to)).cost
  habit = queue.cost_by_habit()
  Console.print("{name}: costs {cost}, and the habit {habit}")
  cost <= habit * 5 / 4 and habit == (known else habit)
}

fn in_families(limit: Places) -> Queue {
  items = List.filled_by(200, kind => Item<Kind> { kind, earlier: limit, later: limit })
  Queue.new(items, (from, to) => if from % 10 == to % 10 { 1 } else { 100 })
}

fn all_widths(has_rush_orders: Bool) -> List<Item<Kind>> {
  List.filled_by(2_000, at => Item {
    kind: (37 * at + 1_000) % 2_000,
    earlier: no_limit,
    later: if has_rush_orders and at % 50 == 0 { 0 } else { no_limit },
  })
}

fn around(circle: Int, from: Int, to: Int) -> Cost {
  min((from - to).floor_mod(circle), (to - from).floor_mod(circle))
}

type Prices = by_family | on_a_circle | on_a_grid | capped | at_random | mostly_free | one_way
type Limits = endless | the_same | with_rush_orders | mixed | lopsided

fn is_drawn_plan_near(seed: Int) -> Bool {
  var rng = random.new(seed)
  (prices, limits) = (Prices.all[seed % Prices.all.size], Limits.all[seed % Limits.all.size])
  size = if rng.chance(0.3) { max_size } else { 50 + rng.below(max_size - 50) }
  kinds = [40, 300, max_size, max_size][rng.below(4)]
  limit = 32 + rng.below(size)
  items = List.filled_by(size, _ => {
    (earlier, later) = match limits {
      :endless => (no_limit, no_limit)
      :the_same => (limit, limit)
      :with_rush_orders => (no_limit, if rng.chance(0.02) { 0 } else { no_limit })
      :mixed => (rng.below(2 * limit), rng.below(2 * limit))
      :lopsided => if seed % 2 == 0 { (limit / 8, no_limit) } else { (no_limit, limit) }
    }

    Item<Kind> { kind: rng.below(kinds), earlier, later }
  })

  queue = Queue.new(items, (from, to) => match prices {
    :by_family => if from % 20 == to % 20 { 1 } else { 100 }
    :on_a_circle => around(kinds, from, to)
    :on_a_grid => (from % 50 - to % 50).abs() + (from / 50 - to / 50).abs()
    :capped => min((from - to).abs(), 30)
    :at_random => rng.below(1_000_000)
    :mostly_free => if rng.chance(0.6) { 0 } else { 1_000 }
    :one_way => (to - from).floor_mod(kinds)
  })

  is_plan_near("seed {seed}, {prices}, {limits}", queue)
}

fn main() -> u8 {
  with_rush_orders = Queue.new(all_widths(true), (from, to) => (from - to).abs())
  on_a_circle = Queue.new(all_widths(false), (from, to) => around(2_000, from, to))
  passes = [
    is_plan_near("families", in_families(no_limit), 1_090),
    is_plan_near("families with limits of 100", in_families(100), 2_278),
    is_plan_near("rush orders", with_rush_orders, 14_527),
    is_plan_near("a circle", on_a_circle, 1_999),
  ]

  if all_seeds_pass(7, is_drawn_plan_near) and not passes.has(false) { 0 } else { 1 }
}
