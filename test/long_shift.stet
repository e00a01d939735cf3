// Checks that a live queue's time and memory depend on the waiting items, and not on how many have
// run, or on how many kinds there have been.
import changeover { Item, LiveQueue }
import ./support/checks { passes_in_memory }
import ./support/shift { limit, max_bytes, time_of_shifts }
import ./support/widths { Width, width_cost }

const max_slowdown = 3

// Returns whether items that are given their widths by a change run in the same order as those that
// arrive with them.
fn run_changed_shift(size: Size) -> Bool {
  var changed = LiveQueue<Width>.new(), plain = LiveQueue<Width>.new(), arrivals = 0
  for place in 0..size {
    if place % 10 == 0 {
      while plain.waiting_count() < 30 and arrivals < size {
        width = 37 * arrivals % 1_000_003
        plain.add(Item { kind: width, earlier: limit, later: limit })
        number = changed.add(Item { kind: 0, earlier: limit, later: limit })
        changed.change_kind(number, width)
        arrivals += 1
      }

      found = changed.replan(width_cost)
      if not found.is_proven_best or found != plain.replan(width_cost) { return false }
    }

    number = changed.run_first() else return false
    if plain.run_first() != number { return false }
  }

  changed.run_first() is none
}

// One item waits while a million kinds pass it, and none of them may be remembered for its sake.
fn change_overtaken_item() -> Bool {
  var queue = LiveQueue<Width>.new()
  queue.add(Item { kind: 0, earlier: 0, later: Int.max_value() })
  for kind in 1..=1_000_000 { queue.run(queue.add(Item { kind, earlier: 1, later: 0 })) }
  queue.change_kind(0, 1)
  queue.order() == [0]
}

fn do_changes_fit_in_memory() -> Bool {
  passes_in_memory(max_bytes, () => {
    run_changed_shift(10_000) and run_changed_shift(1_000_000) and change_overtaken_item()
  })
}

fn main() -> u8 {
  short = time_of_shifts(100, 10_000) else return 1
  long = time_of_shifts(1, 1_000_000) else return 1
  Console.print("100 shifts of 10,000 items took {short}, and one of a million took {long}")
  if long <= short * max_slowdown and do_changes_fit_in_memory() { 0 } else { 1 }
}
