// Why an extra first item that can't move changes nothing but the cost of the first switch.

part of set_up

spec fn is_padded<Kind>(padded: [Item<Kind>], items: [Item<Kind>]) -> Bool {
  padded.size == items.size + 1
    and padded[0].later == 0
    and every index in 1..padded.size { identical(padded[index], items[index - 1]) }
}

spec fn after_padding(order: [Int]) -> [Int] { [0] + order.map(index => index + 1) }

proof fn starts_with_padding<Kind: Equal>(padded: [Item<Kind>], items: [Item<Kind>], order: [Int]) {
  require is_padded(padded, items), keeps_rules(padded, order)
  claim order[0] == 0

  pigeonhole_in_range(order, index => index, 0, padded.size)
}

proof fn padding_changes_nothing<Kind: Equal>(
  padded: [Item<Kind>],
  items: [Item<Kind>],
  order: [Int],
) {
  spec longer = after_padding(order)

  require is_padded(padded, items)

  claim keeps_rules(padded, longer) == keeps_rules(items, order)
  claim movement(longer) == movement(order)
  claim moves_at_most(longer, 5) == moves_at_most(order, 5)
  claim is_original(longer) == is_original(order)
  claim if keeps_rules(items, order) {
    longer.map(index => padded[index].kind)
      == [padded[0].kind] + order.map(index => items[index].kind)
  }
}

proof fn stays_cheap<Kind: Equal>(
  current_kind: Kind?,
  padded: [Item<Kind>],
  items: [Item<Kind>],
  plan: Plan<Kind>,
  order: [Int],
  switch_cost: pure fn(Kind, Kind) -> Cost,
  budget: Size,
) {
  require is_padded(padded, items), current_kind is some(kind) and identical(kind, padded[0].kind)
  require padded.size <= 1 << 48, movement(plan.order) == movement(order)
  claim if is_cheap_for_items(
    none, padded, plan.order, plan.cost, plan.is_proven_best, switch_cost, budget,
  ) {
    is_cheap_for_items(
      current_kind, items, order, plan.cost, plan.is_proven_best, switch_cost, budget,
    )
  }

  // Without this step, whether the proof is found can hang on the caller's costs.
  prove every other: List<Int> {
    longer = after_padding(other)
    if keeps_rules(items, other) {
      keeps_rules(padded, longer)
        and movement(longer) == movement(other)
        and moves_at_most(longer, 5) == moves_at_most(other, 5)
        and cost_from(none, longer.map(index => padded[index].kind), switch_cost)
          == cost_from(current_kind, other.map(index => items[index].kind), switch_cost)
    }
  } by {
    padding_changes_nothing(padded, items, other)
  }
}
