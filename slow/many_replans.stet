// Checks long series of replans with wide limits, which take too long for the gate.
import changeover { Item, LiveQueue }
import ../test/support/checks { is_at_most }
import ../test/support/widths { Width, cubes, width_cost, with_limits }

const size = 2_000
const cost_by_hand = 19_758

fn width_of(number: Int) -> Width { number.pow(3) % 10_007 % 1_000 }

fn replan(edit queue: LiveQueue<Width>) -> Int { queue.replan(width_cost).cost }

// Nothing runs, and a single replan at the end costs 495.
fn is_backlog_cheap() -> Bool {
  var queue = LiveQueue<Width>.new(), cost = 0
  for number, item in with_limits(cubes(1_000, 100), 200) {
    queue.add(item)
    if number % 50 == 49 { cost = replan(edit queue) }
  }

  is_at_most("the last replan", cost, 495)
}

// The line sees 300 items at a time, and is replanned after every 50.
fn is_shift_cheap() -> Bool {
  var queue = LiveQueue<Width>.new(), ran = List<Width>()
  while ran.size < size {
    for number in ran.size + queue.waiting_count()..min(ran.size + 300, size) {
      queue.add(Item { kind: width_of(number), earlier: 100, later: 100 })
    }

    _ = replan(edit queue)
    for _ in 0..50 { ran.push(width_of(queue.run_first() else break)) }
  }

  cost = List.filled_by(size - 1, at => width_cost(ran[at], ran[at + 1])).sum()
  is_at_most("the shift", cost, cost_by_hand * 5 / 4)
}

fn main() -> u8 {
  if is_backlog_cheap() and is_shift_cheap() { 0 } else { 1 }
}
