// Checks that replanning as items arrive doesn't leave a dearer order than replanning once.
import changeover { Cost, Item, LiveQueue, Places, default_budget }

// `replan` is proved never to panic for its call here, so these costs can't overflow.
type Width = Int where 0 <= it < 1_000_000

fn width_cost(from: Width, to: Width) -> Cost { (from - to).abs() }

fn replan(edit queue: LiveQueue<Width>, budget: Size = default_budget) -> Int {
  queue.replan(width_cost, budget).cost
}

fn cubes(size: Size, prime: Size, kinds: Size, limit: Places) -> List<Item<Width>> {
  List.filled_by(size, at => Item { kind: at.pow(3) % prime % kinds, earlier: limit, later: limit })
}

fn cost_of_last_replan(items: [Item<Width>], batch_size: Size) -> Int {
  var queue = LiveQueue<Width>.new(), cost = 0
  for batch in items.chunks(batch_size) {
    for item in batch { queue.add(item) }
    cost = replan(edit queue)
  }

  cost
}

// The line sees 300 items at a time, and is replanned after every 50.
fn cost_of_shift(items: [Item<Width>]) -> Int {
  var queue = LiveQueue<Width>.new(), ran = List<Width>()
  while ran.size < items.size {
    seen = ran.size + queue.waiting_count()
    for item in items[seen..].first_items(300 - queue.waiting_count()) { queue.add(item) }
    _ = replan(edit queue)
    for _ in 0..50 { ran.push(items[queue.run_first() else break].kind) }
  }

  List.filled_by(ran.size - 1, at => width_cost(ran[at], ran[at + 1])).sum()
}

fn is_at_most(name: Str, cost: Int, most: Int) -> Bool {
  Console.print("{name}: costs {cost}, and may cost {most}")
  cost <= most
}

fn main() -> u8 {
  passes = [
    is_at_most("100 widths", cost_of_last_replan(cubes(1_000, 1_009, 100, 200), 50), 495),
    is_at_most("4 widths", cost_of_last_replan(cubes(1_000, 1_009, 4, 17), 500), 119),
    is_at_most("a running line", cost_of_shift(cubes(2_000, 10_007, 1_000, 100)), 24_697),
  ]

  if passes.has(false) { 1 } else { 0 }
}
