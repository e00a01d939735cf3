// A generic function's claims are only proved for the types and closures that something gives it.
// These calls cover numbers and texts as kinds, with any table of costs.

import ./changeover { Cost, Item, Plan }

pub fn plan_numbers(items: [Item<Int>], costs: Map<(Int, Int), Cost>, budget: Size) -> Plan<Int> {
  changeover.plan(items, (from, to) => costs.get((from, to)) else 0, budget)
}

pub fn plan_texts(items: [Item<Text>], costs: Map<(Text, Text), Cost>, budget: Size) -> Plan<Text> {
  changeover.plan(items, (from, to) => costs.get((from, to)) else 0, budget)
}
