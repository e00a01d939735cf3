// Checks that a live queue's time and memory depend on the waiting items, and not on how many have
// run. Every item has a kind of its own, so nothing can be kept for each kind either.
import changeover { Cost, Item, LiveQueue }
import tasks

type Width = Int where 0 <= it < 1_000_003

const limit = 2
const max_bytes = 200_000
const max_slowdown = 3

fn width_cost(from: Width, to: Width) -> Cost { (from - to).abs() }

// Returns whether every item ran once, and within its limits.
fn run_shift(size: Size) -> Bool {
  // This has a list of its own, since one of the items that have run would grow.
  var queue = LiveQueue<Width>.new(), waiting = List<Int>(), arrivals = 0
  for place in 0..size {
    if place % 10 == 0 {
      while queue.waiting_count() < 30 and arrivals < size {
        queue.add(Item { kind: 37 * arrivals % 1_000_003, earlier: limit, later: limit })
        waiting.push(arrivals)
        arrivals += 1
      }

      if not queue.replan(width_cost).is_proven_best { return false }
    }

    number = queue.run_first() else return false
    if (place - number).abs() > limit { return false }
    _ = waiting.remove(waiting.find(number) else return false)
  }

  waiting.is_empty() and queue.run_first() is none
}

// Returns none if the shift broke a rule, or took too much memory.
fn time_of_shifts(count: Size, size: Size) -> Duration? {
  start = Clock.monotonic()
  for _ in 0..count {
    is_right = tasks.isolated(
      limits: tasks.Limits { memory: max_bytes },
      () => run_shift(size),
    ) catch tasks.StopReport(report) {
      Log.line("stopped: {report}")
      false
    }

    if not is_right { return none }
  }

  Clock.monotonic() - start
}

// Running an item from near the front mustn't take longer for the many that wait behind it.
fn is_backlog_run_in(time: Duration) -> Bool {
  tasks.isolated(limits: tasks.Limits { cpu: :total(time) }, () => {
    var queue = LiveQueue<Width>.new()
    for kind in 0..1_000_000 { queue.add(Item { kind, earlier: limit, later: limit }) }
    for first in 0..1_000_000 by 2 {
      queue.run(first + 1)
      if queue.run_first() != first { return false }
    }

    true
  }) catch e {
    Log.line("stopped: {e}")
    false
  }
}

fn main() -> u8 {
  short = time_of_shifts(100, 10_000) else return 1
  long = time_of_shifts(1, 1_000_000) else return 1
  Console.print("100 shifts of 10,000 items took {short}, and one of a million took {long}")
  if long <= short * max_slowdown and is_backlog_run_in(short) { 0 } else { 1 }
}
