// Lets one item jump to the front of a queue, and finds room for those that it passes.

part proofs/jump

import ./rules { Item, keeps_rules }

// Returns an allowed order that starts with the last item, or none if there's no such order.
//
// The item hops forward, and each hop sends another back to the place that it left. If they can all
// wait one place longer, every hop is to the next place, so they keep their order.
internal fn last_to_front<Kind: Key + Copy>(items: [Item<Kind>]) -> List<Int>? {
  spec last = items.size - 1
  spec can_all_wait = every index in 0..last { items[index].later >= 1 }

  proved require last >= 0, items[last].earlier >= last
  proved require every index in 0..last { items[index].kind != items[last].kind }
  claim never panics
  claim terminates
  claim if result is some(order) { keeps_rules(items, order) and order[0] == last }
  claim if result is none {
    any place in 1..items.size { are_held_before(items, place) }
  }

  claim if can_all_wait {
    result is some(order) and every place in 1..items.size { order[place] == place - 1 }
  }

  var order = List.filled_by(items.size, index => index), place = items.size - 1
  while place > 0 {
    invariant 0 <= place <= last and keeps_rules(items, order) and order[place] == last
    invariant every before in 0..place { order[before] == before }
    invariant if can_all_wait {
      every after in place + 1..items.size { order[after] == after - 1 }
    }

    decreases place

    other = try last_that_can_wait(items, place)
    order.swap(other, place)
    place = other
  }

  order
}

// Finds the last item before `place` that can fall back to it, without passing one of its own kind.
fn last_that_can_wait<Kind: Key + Copy>(items: [Item<Kind>], place: Int) -> Int? {
  proved require 0 < place < items.size
  claim never panics
  claim terminates
  claim if result is some(index) {
    0 <= index < place
      and place <= index + items[index].later
      and every other in index + 1..place { items[other].kind != items[index].kind }
  }

  claim if result is none { are_held_before(items, place) }
  claim if items[place - 1].later >= 1 { result == place - 1 }

  var passed = Set<Kind>()
  for index, item in reverse items[..place] {
    invariant every other in index..place {
      passed.has(items[other].kind) and is_held_before(items, other, place)
    }

    invariant every kind in passed {
      any other in index..place {
        items[other].kind == kind and other + items[other].later < place
      }
    }

    if place - index <= item.later and not passed.has(item.kind) { return index }
    passed.add(item.kind)
  }

  none
}

// The items before this place all have to stay before it, so they leave no room for another.
pub spec fn are_held_before<Kind: Equal>(items: [Item<Kind>], place: Int) -> Bool {
  every index in 0..place { is_held_before(items, index, place) }
}

// The item is due before this place, or else a later one of its kind is.
pub spec fn is_held_before<Kind: Equal>(items: [Item<Kind>], index: Int, place: Int) -> Bool {
  0 <= index < place <= items.size and any other in index..place {
    items[other].kind == items[index].kind and other + items[other].later < place
  }
}
