// Checks that the exact search's memory stays in proportion to the queue.
import changeover { Cost, Item }
import tasks

const size = 20_000
const max_bytes_per_item = 1_000

fn is_solved_in_memory(items: [Item<Int>], switch_cost: pure fn(Int, Int) -> Cost) -> Bool {
  limits = tasks.Limits { memory: max_bytes_per_item * items.size }
  tasks.isolated(
    limits: limits,
    () => changeover.plan(items, switch_cost).is_proven_best,
  ) catch tasks.StopReport(report) {
    Log.line("stopped: {report}")
    false
  }
}

fn main() -> u8 {
  in_rotation = List.filled_by(size, at => Item<Int> { kind: at % 9, earlier: 5, later: 5 })
  if is_solved_in_memory(in_rotation, (_, _) => 1) { 0 } else { 1 }
}
