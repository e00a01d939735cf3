// Why an extra first item that can't move changes nothing but the cost of the first switch.

part of set_up

spec fn is_padded<Kind>(padded: [Item<Kind>], items: [Item<Kind>]) -> Bool {
  padded.size == items.size + 1
    and padded[0].later == 0
    and every index in 1..padded.size { identical(padded[index], items[index - 1]) }
}

spec fn after_padding(order: [Int]) -> [Int] { [0] + order.map(index => index + 1) }

proof fn starts_with_padding<Kind: Equal>(padded: [Item<Kind>], items: [Item<Kind>], order: [Int]) {
  require is_padded(padded, items), keeps_rules(padded, order)
  claim order[0] == 0

  pigeonhole_in_range(order, index => index, 0, padded.size)
}

proof fn padding_changes_nothing<Kind: Equal>(
  padded: [Item<Kind>],
  items: [Item<Kind>],
  order: [Int],
) {
  spec longer = after_padding(order)

  require is_padded(padded, items)

  claim keeps_rules(padded, longer) == keeps_rules(items, order)
  claim movement(longer) == movement(order)
  claim moves_at_most(longer, 5) == moves_at_most(order, 5)
  claim is_original(longer) == is_original(order)
  claim if keeps_rules(items, order) {
    longer.map(index => padded[index].kind)
      == [padded[0].kind] + order.map(index => items[index].kind)
  }
}
