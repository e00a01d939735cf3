// Why an item that can't hop to the front can't get there in any other way.

part of jump

// More items may follow `front`, and it makes no difference.
pub proof fn none_can_jump<Kind: Equal>(
  front: [Item<Kind>],
  items: [Item<Kind>],
  place: Int,
  order: [Int],
) {
  require 0 < place <= front.size <= items.size, are_held_before(front, place)
  require every index, item in front { identical(items[index], item) }
  require keeps_rules(items, order)
  claim order[0] < place

  pigeonhole_in_range(order, index => index, 0, items.size)
  spec places = range_list(0, place).map(index => order.find(index) else 0)
  prove every index, at in places { 0 <= at < order.size and order[at] == index }
  prove every index in 0..place { places[index] < place } by {
    prove is_held_before(front, index, place)
    prove every other in index..place {
      if items[other].kind == items[index].kind { places[index] <= places[other] }
    }
  }

  if order[0] >= place { pigeonhole_in_range(places, at => at, 1, place) }
}
