// Times `run` and `change_kind` while a million items wait. Each check may take as long as 100
// short shifts do, so that the machine's speed doesn't matter.
import changeover { Item, LiveQueue }
import ./support/checks { passes_in_time }
import ./support/shift { limit, time_of_shifts }
import ./support/widths { Width }

// Running an item from near the front mustn't take longer for the many that wait behind it.
fn is_backlog_run_in(time: Duration) -> Bool {
  passes_in_time(time, () => {
    var queue = LiveQueue<Width>.new()
    for kind in 0..1_000_000 { queue.add(Item { kind, earlier: limit, later: limit }) }
    for first in 0..1_000_000 by 2 {
      queue.run(first + 1)
      if queue.run_first() != first { return false }
    }

    true
  })
}

// A change only looks through the waiting items, so a few are quick even if a million wait.
fn is_backlog_changed_in(time: Duration) -> Bool {
  passes_in_time(time, () => {
    var queue = LiveQueue<Width>.new()
    for _ in 0..1_000_000 { queue.add(Item { kind: 0, earlier: limit, later: limit }) }
    for number in 0..1_000_000 by 50_000 { queue.change_kind(number, 1) }
    queue.waiting_count() == 1_000_000
  })
}

// Looking for a new standing order takes about as long as a sort. Here every item's search for a
// free place starts at the end of the queue, and only the last one shows that there's no order.
fn is_backlog_repaired_in(time: Duration) -> Bool {
  passes_in_time(time, () => {
    var queue = LiveQueue<Width>.new()
    queue.add(Item { kind: 0, earlier: 0, later: 2 })
    queue.add(Item { kind: 1, earlier: 0, later: 0 })
    queue.add(Item { kind: 2, earlier: 2, later: 2 })
    for kind in 3..1_000_000 { queue.add(Item { kind, earlier: 0, later: Int.max_value() }) }
    queue.run(2)
    queue.change_kind(0, 1) catch _ { return queue.order()[..2] == [1, 0] }
    false
  })
}

fn main() -> u8 {
  time = time_of_shifts(100, 10_000) else return 1
  if is_backlog_run_in(time) and is_backlog_changed_in(time) and is_backlog_repaired_in(time) {
    0
  } else {
    1
  }
}
