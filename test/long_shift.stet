// Checks that a live queue's time and memory depend on the waiting items, and not on how many have
// run. Every item has a kind of its own, so nothing can be kept for each kind either.
import changeover { Item, LiveQueue }
import ./support/checks { passes_in_memory, passes_in_time }
import ./support/widths { Width, width_cost }

const limit = 2
const max_bytes = 200_000
const max_slowdown = 3

// Returns whether every item ran once, and within its limits.
fn run_shift(size: Size) -> Bool {
  // This has a list of its own, since one of the items that have run would grow.
  var queue = LiveQueue<Width>.new(), waiting = List<Int>(), arrivals = 0
  for place in 0..size {
    if place % 10 == 0 {
      while queue.waiting_count() < 30 and arrivals < size {
        queue.add(Item { kind: 37 * arrivals % 1_000_003, earlier: limit, later: limit })
        waiting.push(arrivals)
        arrivals += 1
      }

      if not queue.replan(width_cost).is_proven_best { return false }
    }

    number = queue.run_first() else return false
    if (place - number).abs() > limit { return false }
    _ = waiting.remove(waiting.find(number) else return false)
  }

  waiting.is_empty() and queue.run_first() is none
}

// Returns none if the shift broke a rule, or took too much memory.
fn time_of_shifts(count: Size, size: Size) -> Duration? {
  start = Clock.monotonic()
  for _ in 0..count {
    if not passes_in_memory(max_bytes, () => run_shift(size)) { return none }
  }

  Clock.monotonic() - start
}

// Running an item from near the front mustn't take longer for the many that wait behind it.
fn is_backlog_run_in(time: Duration) -> Bool {
  passes_in_time(time, () => {
    var queue = LiveQueue<Width>.new()
    for kind in 0..1_000_000 { queue.add(Item { kind, earlier: limit, later: limit }) }
    for first in 0..1_000_000 by 2 {
      queue.run(first + 1)
      if queue.run_first() != first { return false }
    }

    true
  })
}

// Returns whether items that are given their widths by a change run in the same order as those that
// arrive with them.
fn run_changed_shift(size: Size) -> Bool {
  var changed = LiveQueue<Width>.new(), plain = LiveQueue<Width>.new(), arrivals = 0
  for place in 0..size {
    if place % 10 == 0 {
      while plain.waiting_count() < 30 and arrivals < size {
        width = 37 * arrivals % 1_000_003
        plain.add(Item { kind: width, earlier: limit, later: limit })
        number = changed.add(Item { kind: 0, earlier: limit, later: limit })
        changed.change_kind(number, width)
        arrivals += 1
      }

      found = changed.replan(width_cost)
      if not found.is_proven_best or found != plain.replan(width_cost) { return false }
    }

    number = changed.run_first() else return false
    if plain.run_first() != number { return false }
  }

  changed.run_first() is none
}

// One item waits while a million kinds pass it, and none of them may be remembered for its sake.
fn change_overtaken_item() -> Bool {
  var queue = LiveQueue<Width>.new()
  queue.add(Item { kind: 0, earlier: 0, later: Int.max_value() })
  for kind in 1..=1_000_000 { queue.run(queue.add(Item { kind, earlier: 1, later: 0 })) }
  queue.change_kind(0, 1)
  queue.order() == [0]
}

fn do_changes_fit_in_memory() -> Bool {
  passes_in_memory(max_bytes, () => {
    run_changed_shift(10_000) and run_changed_shift(1_000_000) and change_overtaken_item()
  })
}

// A change only looks through the waiting items, so a few are quick even if a million wait.
fn is_backlog_changed_in(time: Duration) -> Bool {
  passes_in_time(time, () => {
    var queue = LiveQueue<Width>.new()
    for _ in 0..1_000_000 { queue.add(Item { kind: 0, earlier: limit, later: limit }) }
    for number in 0..1_000_000 by 50_000 { queue.change_kind(number, 1) }
    queue.waiting_count() == 1_000_000
  })
}

// Looking for a new standing order takes about as long as a sort. Here every item's search for a
// free place starts at the end of the queue, and only the last one shows that there's no order.
fn is_backlog_repaired_in(time: Duration) -> Bool {
  passes_in_time(time, () => {
    var queue = LiveQueue<Width>.new()
    queue.add(Item { kind: 0, earlier: 0, later: 2 })
    queue.add(Item { kind: 1, earlier: 0, later: 0 })
    queue.add(Item { kind: 2, earlier: 2, later: 2 })
    for kind in 3..1_000_000 { queue.add(Item { kind, earlier: 0, later: Int.max_value() }) }
    queue.run(2)
    queue.change_kind(0, 1) catch _ { return queue.order()[..2] == [1, 0] }
    false
  })
}

fn main() -> u8 {
  short = time_of_shifts(100, 10_000) else return 1
  long = time_of_shifts(1, 1_000_000) else return 1
  Console.print("100 shifts of 10,000 items took {short}, and one of a million took {long}")
  if long > short * max_slowdown or not is_backlog_run_in(short) { return 1 }
  if not do_changes_fit_in_memory() { return 1 }
  if is_backlog_changed_in(short) and is_backlog_repaired_in(short) { 0 } else { 1 }
}
