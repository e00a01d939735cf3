// Checks that no budget lets a queue of up to 2,000 items use up the machine's memory. An argument
// says how many queues to draw.
import changeover { Cost, Item, Places }
import random
import tasks

const max_bytes = 2_000_000_000
const largest_budget: Size = 1 << 56
const no_limit = Int.max_value()

type Width = Int where 0 <= it < 2_000

fn width_cost(from: Width, to: Width) -> Cost { (from - to).abs() }

// Returns the plan's cost and whether it's proven best, or none if it took too much memory.
fn plan_in_memory(items: [Item<Width>], budget: Size) -> (Int, Bool)? {
  tasks.isolated(limits: tasks.Limits { memory: max_bytes }, () => {
    plan = changeover.plan(items, width_cost, budget)
    some((plan.cost, plan.is_proven_best))
  }) catch e {
    Log.line("stopped: {e}")
    none
  }
}

fn different_widths(size: Size, limit: Places) -> List<Item<Width>> {
  List.filled_by(size, at => Item { kind: 37 * at % size, earlier: limit, later: limit })
}

// The limits are wide throughout, or else in a few stretches, which may come late in the queue.
fn is_drawn_queue_planned(seed: Int) -> Bool {
  var rng = random.new(seed)
  size = if rng.chance(0.5) { 2_000 } else { 100 + rng.below(1_900) }
  kinds = [25, 200, 2_000][seed % 3]
  limit = if seed % 2 == 0 { 14 + rng.below(18) } else { rng.below(6) }
  var items =
    List.filled_by(size, _ => Item<Width> { kind: rng.below(kinds), earlier: limit, later: limit })

  for length in [18 + rng.below(6), 40] {
    start = rng.below(size - length)
    for edit item in items[start..start + length] { item = Item { ..item, earlier: 25, later: 25 } }
  }

  plan_in_memory(items, 1 << (15 + rng.below(42))) is not none
}

fn main() -> u8 {
  sixty = different_widths(60, no_limit)
  passes = [50_000, 1_000_000, largest_budget].map(budget => plan_in_memory(sixty, budget)?.0 == 59)

  // The exact search needs almost 1 GB for this, so it mustn't give up any sooner.
  is_kept = plan_in_memory(different_widths(21, no_limit), largest_budget) == (20, true)
  Console.print("60 items passed: {passes}, and 21 are proven best: {is_kept}")

  draws = Env.args().first()?.to_int() else 4
  failed = List.filled_by(draws, seed => seed).filter(seed => not is_drawn_queue_planned(seed))
  Console.print("seeds that failed: {failed}")
  if is_kept and not passes.has(false) and failed.is_empty() { 0 } else { 1 }
}
