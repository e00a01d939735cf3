// A generic function's claims are only proved for the types and closures that something gives it.
// These calls cover numbers and texts as kinds, with any table of costs.

import ./changeover { Cost, Item, LiveQueue, Plan, Replan }

pub fn plan_numbers(items: [Item<Int>], costs: Map<(Int, Int), Cost>, budget: Size) -> Plan<Int> {
  changeover.plan(items, (from, to) => costs.get((from, to)) else 0, budget)
}

pub fn plan_texts(items: [Item<Text>], costs: Map<(Text, Text), Cost>, budget: Size) -> Plan<Text> {
  changeover.plan(items, (from, to) => costs.get((from, to)) else 0, budget)
}

// Arranging a caller's values by a plan loses none of them, and takes none beyond its limits.
pub fn plan_and_arrange(items: [Item<Int>], names: [Text], budget: Size) -> List<Text> {
  require names.size == items.size
  claim never panics
  claim if succeeds {
    result.size == names.size and every index, item in items {
      any place, name in result {
        name == names[index] and index - item.earlier <= place <= index + item.later
      }
    }
  }

  plan = changeover.plan(items, (_, _) => 1, budget)
  proof pigeonhole_in_range(plan.order, index => index, 0, items.size)
  plan.arrange(names)
}

pub fn replan_numbers(
  edit queue: LiveQueue<Int>,
  costs: Map<(Int, Int), Cost>,
  budget: Size,
) -> Replan<Int> {
  queue.replan((from, to) => costs.get((from, to)) else 0, budget)
}

pub fn replan_texts(
  edit queue: LiveQueue<Text>,
  costs: Map<(Text, Text), Cost>,
  budget: Size,
) -> Replan<Text> {
  queue.replan((from, to) => costs.get((from, to)) else 0, budget)
}

pub fn other_calls_with_numbers(set_up: Int?, item: Item<Int>, number: Int) -> (List<Int>, Int) {
  other_calls(set_up, item, number)
}

pub fn other_calls_with_texts(set_up: Text?, item: Item<Text>, number: Int) -> (List<Int>, Int) {
  other_calls(set_up, item, number)
}

// Calls each of a live queue's other methods. Their claims are proved for any state of the queue.
fn other_calls<Kind: Key + Copy>(set_up: Kind?, item: Item<Kind>, number: Int) -> (List<Int>, Int) {
  var queue = LiveQueue<Kind>.new(set_up)
  queue.add(item)
  queue.change_kind(number, item.kind)
  queue.run(number)
  (queue.order(), queue.waiting_count())
}
