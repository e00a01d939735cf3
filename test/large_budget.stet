// Checks that no budget lets a queue of up to 2,000 items use up the machine's memory.
import changeover { Cost, Item, Places }
import tasks

const max_bytes = 2_000_000_000
const largest_budget: Size = 1 << 56
const no_limit = Int.max_value()

type Width = Int where 0 <= it < 2_000

fn width_cost(from: Width, to: Width) -> Cost { (from - to).abs() }

// Returns the plan's cost and whether it's proven best, or none if it took too much memory.
fn plan_in_memory(items: [Item<Width>], budget: Size) -> (Int, Bool)? {
  tasks.isolated(limits: tasks.Limits { memory: max_bytes }, () => {
    plan = changeover.plan(items, width_cost, budget)
    some((plan.cost, plan.is_proven_best))
  }) catch e {
    Log.line("stopped: {e}")
    none
  }
}

fn different_widths(size: Size, limit: Places) -> List<Item<Width>> {
  List.filled_by(size, at => Item { kind: 37 * at % size, earlier: limit, later: limit })
}

fn main() -> u8 {
  sixty = different_widths(60, no_limit)
  passes = [50_000, 1_000_000, largest_budget].map(budget => plan_in_memory(sixty, budget)?.0 == 59)

  // The exact search needs almost 1 GB for this, so it mustn't give up any sooner.
  is_kept = plan_in_memory(different_widths(21, no_limit), largest_budget) == (20, true)
  Console.print("60 items passed: {passes}, and 21 are proven best: {is_kept}")
  if is_kept and not passes.has(false) { 0 } else { 1 }
}
