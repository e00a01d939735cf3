// A shift that keeps 30 items waiting. Every item has a kind of its own, so a queue that kept
// anything for each kind would grow.
import changeover { Item, LiveQueue }
import ./checks { passes_in_memory }
import ./widths { Width, width_cost }

pub const limit = 2
pub const max_bytes = 200_000

// Returns whether every item ran once, and within its limits.
fn run_shift(size: Size) -> Bool {
  // This has a list of its own, since one of the items that have run would grow.
  var queue = LiveQueue<Width>.new(), waiting = List<Int>(), arrivals = 0
  for place in 0..size {
    if place % 10 == 0 {
      while queue.waiting_count() < 30 and arrivals < size {
        queue.add(Item { kind: 37 * arrivals % 1_000_003, earlier: limit, later: limit })
        waiting.push(arrivals)
        arrivals += 1
      }

      if not queue.replan(width_cost).is_proven_best { return false }
    }

    number = queue.run_first() else return false
    if (place - number).abs() > limit { return false }
    _ = waiting.remove(waiting.find(number) else return false)
  }

  waiting.is_empty() and queue.run_first() is none
}

// Returns none if the shift broke a rule, or took too much memory.
pub fn time_of_shifts(count: Size, size: Size) -> Duration? {
  start = Clock.monotonic()
  for _ in 0..count {
    if not passes_in_memory(max_bytes, () => run_shift(size)) { return none }
  }

  Clock.monotonic() - start
}
