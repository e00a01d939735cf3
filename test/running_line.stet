// Checks a whole shift with wide limits against sorting blocks by hand. The line sees 300 items at
// a time, and is replanned after every 50.
import changeover { Cost, Item, LiveQueue }

const size = 2_000
const cost_by_hand = 19_758

type Width = Int where 0 <= it < 1_000

fn width_of(number: Int) -> Width { number.pow(3) % 10_007 % 1_000 }

fn width_cost(from: Width, to: Width) -> Cost { (from - to).abs() }

fn main() -> u8 {
  var queue = LiveQueue<Width>.new(), ran = List<Width>()
  while ran.size < size {
    for number in ran.size + queue.waiting_count()..min(ran.size + 300, size) {
      queue.add(Item { kind: width_of(number), earlier: 100, later: 100 })
    }

    _ = queue.replan(width_cost)
    for _ in 0..50 { ran.push(width_of(queue.run_first() else break)) }
  }

  cost = List.filled_by(size - 1, at => width_cost(ran[at], ran[at + 1])).sum()
  Console.print("the shift costs {cost}, and {cost_by_hand} by hand")
  if cost <= cost_by_hand * 5 / 4 { 0 } else { 1 }
}
