// Checks the exact search's memory on queues that repeat a pattern. Those need the most, since many
// partial orders stay as good as one another without ever agreeing on how to begin.
import changeover { Cost, Item }
import random
import ./support/checks { all_seeds_pass, passes_in_memory }

const size = 10_000
const max_bytes_per_item = 1_000

fn is_solved_in_memory(items: [Item<Int>], switch_cost: pure fn(Int, Int) -> Cost) -> Bool {
  passes_in_memory(
    max_bytes_per_item * items.size,
    () => changeover.plan(items, switch_cost).is_proven_best,
  )
}

// A rotation of batches, with limits that are as wide as the exact search always takes for so many
// kinds. The costs may be all the same, or have few ties.
fn is_drawn_queue_solved(seed: Int) -> Bool {
  var rng = random.new(seed)
  kinds = 2 + rng.below(11)
  batch_size = if rng.chance(0.7) { 1 } else { 2 + rng.below(2) }
  widest = if kinds <= 3 { 31 } else { 5 }
  (earlier, later) = (widest - rng.below(2), widest - rng.below(2))
  dearest = [1, 2, 100][rng.below(3)]
  var costs = Map<(Int, Int), Cost>()
  for from in 0..kinds {
    for to in 0..kinds { costs[(from, to)] = 1 + rng.below(dearest) }
  }

  items = List.filled_by(size, at => Item<Int> { kind: at / batch_size % kinds, earlier, later })
  is_solved_in_memory(items, (from, to) => costs.get((from, to)) else 0)
}

fn main() -> u8 {
  in_rotation = List.filled_by(size, at => Item<Int> { kind: at % 9, earlier: 5, later: 5 })
  if not is_solved_in_memory(in_rotation, (_, _) => 1) { return 1 }

  if all_seeds_pass(60, is_drawn_queue_solved) { 0 } else { 1 }
}
