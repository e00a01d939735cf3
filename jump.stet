// Lets one item jump to the front of a queue, and finds room for those that it passes.

import ./rules { Item }

// Returns an allowed order that starts with the last item, or none if there's no such order. That
// item's own limit has to reach the front, and no other may be of its kind.
//
// The item hops forward, and each hop sends another back to the place that it left. If they can all
// wait one place longer, every hop is to the next place, so they keep their order.
pub fn last_to_front<Kind: Key + Copy>(items: [Item<Kind>]) -> List<Int>? {
  var order = List.filled_by(items.size, index => index), place = items.size - 1
  while place > 0 {
    other = try last_that_can_wait(items, place)
    order.swap(other, place)
    place = other
  }

  order
}

// Finds the last item before `place` that can fall back to it, without passing one of its own kind.
fn last_that_can_wait<Kind: Key + Copy>(items: [Item<Kind>], place: Int) -> Int? {
  var passed = Set<Kind>()
  for index, item in reverse items[..place] {
    if place - index <= item.later and not passed.has(item.kind) { return index }
    passed.add(item.kind)
  }

  none
}
