// Checks plans for many kinds and wide limits against an operator's habit, which is to start with
// the first item, and then always run the one that's cheapest to switch to.
import changeover { Cost, Item, Places }

// `plan` is proved never to panic for its call here, so looking up a cost can't overflow.
const max_size = 2_000
type Kind = Int where 0 <= it < max_size

const no_limit = Int.max_value()

// `costs` has a row for each kind to switch from.
data Queue { items: List<Item<Kind>>, costs: List<Cost> }

fn Queue.new(take items: List<Item<Kind>>, cost: fn(Int, Int) -> Cost) -> Queue {
  costs = List.filled_by(max_size * max_size, cell => cost(cell / max_size, cell % max_size))
  Queue { items, costs }
}

fn Queue.cost(self, from: Kind, to: Kind) -> Cost { @costs.get(from * max_size + to) else 0 }

fn is_plan_near(name: Str, queue: Queue, habit: Int) -> Bool {
  cost = changeover.plan(queue.items, (from, to) => queue.cost(from, to)).cost
  Console.print("{name}: costs {cost}, and the habit {habit}")
  cost <= habit * 5 / 4
}

fn in_families(limit: Places) -> Queue {
  items = List.filled_by(200, kind => Item<Kind> { kind, earlier: limit, later: limit })
  Queue.new(items, (from, to) => if from % 10 == to % 10 { 1 } else { 100 })
}

fn all_widths(has_rush_orders: Bool) -> List<Item<Kind>> {
  List.filled_by(2_000, at => Item {
    kind: (37 * at + 1_000) % 2_000,
    earlier: no_limit,
    later: if has_rush_orders and at % 50 == 0 { 0 } else { no_limit },
  })
}

fn around(circle: Int, from: Int, to: Int) -> Cost {
  min((from - to).floor_mod(circle), (to - from).floor_mod(circle))
}

fn main() -> u8 {
  with_rush_orders = Queue.new(all_widths(true), (from, to) => (from - to).abs())
  on_a_circle = Queue.new(all_widths(false), (from, to) => around(2_000, from, to))
  passes = [
    is_plan_near("families", in_families(no_limit), 1_090),
    is_plan_near("families with limits of 100", in_families(100), 2_278),
    is_plan_near("rush orders", with_rush_orders, 14_527),
    is_plan_near("a circle", on_a_circle, 1_999),
  ]

  if passes.has(false) { 1 } else { 0 }
}
