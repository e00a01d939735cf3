// Checks that no budget lets a queue of up to 2,000 items use up the machine's memory. An argument
// says how many queues to draw.
import changeover { Item, Plan }
import random
import ./support/checks { all_seeds_pass, passes_in_memory }
import ./support/widths { Width, width_cost, with_limits }

const max_bytes = 2_000_000_000
const largest_budget: Size = 1 << 56
const no_limit = Int.max_value()

fn is_planned(items: [Item<Width>], budget: Size, is_right: pure fn(Plan<Width>) -> Bool) -> Bool {
  passes_in_memory(max_bytes, () => is_right(changeover.plan(items, width_cost, budget)))
}

fn different_widths(size: Size) -> List<Item<Width>> {
  with_limits(List<Width>.filled_by(size, at => 37 * at % size), no_limit)
}

// The limits are wide throughout, or else in a few stretches, which may come late in the queue.
fn is_drawn_queue_planned(seed: Int) -> Bool {
  var rng = random.new(seed)
  size = if rng.chance(0.5) { 2_000 } else { 100 + rng.below(1_900) }
  kinds = [25, 200, 2_000][seed % 3]
  limit = if seed % 2 == 0 { 14 + rng.below(18) } else { rng.below(6) }
  var items =
    List.filled_by(size, _ => Item<Width> { kind: rng.below(kinds), earlier: limit, later: limit })

  for length in [18 + rng.below(6), 40] {
    start = rng.below(size - length)
    for edit item in items[start..start + length] { item = Item { ..item, earlier: 25, later: 25 } }
  }

  is_planned(items, 1 << (15 + rng.below(42)), _ => true)
}

fn main() -> u8 {
  sixty = different_widths(60)
  passes = [50_000, 1_000_000, largest_budget].map(
    budget => is_planned(sixty, budget, plan => plan.cost == 59)
  )

  // The exact search needs almost 1 GB for this, so it mustn't give up any sooner.
  is_kept = is_planned(
    different_widths(21),
    largest_budget,
    plan => plan.cost == 20 and plan.is_proven_best,
  )
  Console.print("60 items passed: {passes}, and 21 are proven best: {is_kept}")

  if all_seeds_pass(4, is_drawn_queue_planned) and is_kept and not passes.has(false) {
    0
  } else {
    1
  }
}
