// Reorders a queue to bring similar items together and cut switching costs, while no item moves
// more than a set number of places.

pub module

import ./exact
import ./live
import ./planner
import ./rules

// A number of places in the queue.
pub type Places = rules.Places

// The cost of one switch, in any unit. It can't be negative.
pub type Cost = rules.Cost

// An item's kind, and how many places it may move `earlier` and `later`.
pub type Item<Kind> = rules.Item<Kind>

// A queue for a line that's running, which holds each item to its limits from replan to replan.
pub type LiveQueue<Kind> = live.LiveQueue<Kind>

// What a live queue's `replan` reports.
pub type Replan<Kind> = live.Replan<Kind>

// Why a live queue's `run` refused the item that it was given.
pub type Refusal = live.Refusal

// Why a live queue's `change_kind` left the item as it was.
pub type ChangeRefusal = live.ChangeRefusal

// A stretch of the new order that needs no switch. Its items are `order[start..end]`.
pub data Run<Kind> { kind: Kind, start: Int, end: Int }

pub data Plan<Kind> {
  // Positions in the original queue, so [2, 0, 1] runs the third item first.
  order: List<Int>,
  runs: List<Run<Kind>>,
  cost: Int,
  // How much more the original order costs.
  saving: Int,
  // True if the exact search finished. Otherwise there may or may not be a cheaper order.
  is_proven_best: Bool,
}

// The switches of the original order add up to more than an Int can hold.
pub data CostOverflow {}

CostOverflow is Shown {
  fn text(self) -> Text {
    "the queue's switching costs add up to more than an Int can hold"
  }
}

// This is always enough for an exact search if no limit is above 5.
pub const default_budget = 2_000

// Finds a cheap order for a queue. `switch_cost(from, to)` is only asked about two different kinds
// that are both in the queue.
//
// `budget` is how many partial orders the exact search may keep for each item, on average. A larger
// one proves more plans best, and takes more time and memory, but at most 2 GB for up to 2,000
// items. With 0, that search is skipped. With the default or more, no plan costs more than the best
// order with every limit cut to 5.
pub fn plan<Kind: Key + Copy>(
  items: [Item<Kind>],
  switch_cost: pure fn(Kind, Kind) -> Cost,
  budget: Size = default_budget,
) -> Plan<Kind> fails CostOverflow {
  spec as_given = rules.switching_cost(items.map(item => item.kind), switch_cost)

  claim never panics
  claim terminates
  claim fails == (as_given > Int.max_value())
  claim if succeeds { rules.has_each_item_once(result.order, items.size) }
  claim if succeeds { rules.keeps_limits(items, result.order) }
  claim if succeeds { rules.keeps_kinds_in_order(items, result.order) }
  claim if succeeds {
    result.cost <= as_given and result.saving == as_given - result.cost
  }

  claim if succeeds and result.saving == 0 { rules.is_original(result.order) }

  claim if succeeds {
    kinds_run = result.order.map(index => items[index].kind)
    result.cost == rules.switching_cost(kinds_run, switch_cost)
      and are_runs_of(result.runs, kinds_run)
  }

  claim if succeeds and result.is_proven_best {
    last exact.search returned found and found == some(result.order)
  }

  claim if succeeds and result.is_proven_best { rules.is_best(items, result.order, switch_cost) }
  claim if succeeds and budget >= default_budget {
    rules.is_best_within(items, result.order, switch_cost, 5)
  }

  planner.make_plan(items, switch_cost, budget)
}

// Returns your own values in the new order. `queue` has one for each item that was planned.
pub fn Plan.arrange<Kind, Value: Copy>(self, queue: [Value]) -> List<Value> {
  require queue.size == @order.size
  claim result.size == queue.size
  claim every place, index in @order {
    queue.get(index) is some(value) and identical(result[place], value)
  }

  @order.map(index => queue[index])
}

// The runs follow one another from the first place to the last. Each has items of its kind alone,
// and the next has another kind.
internal spec fn are_runs_of<Kind: Equal>(runs: [Run<Kind>], kinds: [Kind]) -> Bool {
  (runs.last()?.end else 0) == kinds.size and every at, run in runs {
    0 <= run.start < run.end <= kinds.size
      and (every place in run.start..run.end { kinds[place] == run.kind })
      and if at == 0 {
        run.start == 0
      } else {
        run.start == runs[at - 1].end and run.kind != runs[at - 1].kind
      }
  }
}
