// Why an item that can't hop to the front can't get there in any other way.

part of jump

// More items may follow `front`, and it makes no difference.
pub proof fn none_can_jump<Kind: Equal>(
  front: [Item<Kind>],
  items: [Item<Kind>],
  place: Int,
  order: [Int],
) {
  require 0 < place <= front.size <= items.size, are_held_before(front, place)
  require every index, item in front { identical(items[index], item) }
  require keeps_rules(items, order)
  claim order[0] < place

  pigeonhole_in_range(order, index => index, 0, items.size)
  spec places = range_list(0, place).map(index => order.find(index) else 0)

  // The held items all stay before `place`, so they'd be one place short if another took the first.
  prove every index in 0..place { places[index] < place }
  if order[0] >= place { pigeonhole_in_range(places, at => at, 1, place) }
}
