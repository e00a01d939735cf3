// Finds an allowed order for the waiting items from their kinds and limits alone.

part proofs/repair

import ./live { Entry }
import ./rules { has_each_item_once }

// For a free place, `to_try` has that place. For one that's taken, it has a lower one or -1, and
// none between the two is free.
type FreePlaces { to_try: List<Int> }
  claim every place, lower in @to_try {
    -1 <= lower <= place and every between in lower + 1..place { @to_try[between] != between }
  }

spec fn FreePlaces.has(self, place: Int) -> Bool { @to_try.get(place) == some(place) }

// The entries are in order of arrival. Each may take the place that has its number, or else that
// place is past, and it may take the next one.
pub spec fn are_in_turn<Kind>(entries: [Entry<Kind>], next_place: Int) -> Bool {
  next_place >= 0
    and (every entry in entries {
      entry.number <= entry.latest
        and next_place <= entry.latest
        and entry.number < next_place + entries.size
    })
    and every index in 0..entries.size {
      every before in 0..index { entries[before].number < entries[index].number }
    }
}

// In this order of their positions, no entry is late, or passes one of its own kind.
pub spec fn is_on_time<Kind: Equal>(entries: [Entry<Kind>], next_place: Int, order: [Int]) -> Bool {
  has_each_item_once(order, entries.size)
    and (every place, index in order { next_place + place <= entries[index].latest })
    and every place in 0..order.size {
      every before in 0..place {
        if entries[order[before]].kind == entries[order[place]].kind {
          order[before] < order[place]
        }
      }
    }
}

// Returns an order of the entries' positions that fills the places from `next_place` on, or none if
// no order is allowed.
//
// Starting with the newest, each item takes the last free place that's within its limit and ahead
// of the later items of its kind. None of them is early, since its own place is still free then.
internal fn allowed_order<Kind: Key + Copy>(entries: [Entry<Kind>], next_place: Int) -> List<Int>? {
  proved require are_in_turn(entries, next_place)
  claim never panics
  claim terminates
  claim if result is some(order) {
    is_on_time(entries, next_place, order)
      and every place, index in order { entries[index].number <= next_place + place }
  }

  claim if result is none {
    every order: List<Int> { not is_on_time(entries, next_place, order) }
  }

  var order = List.filled(entries.size, 0), first_of_kind = Map<Kind, Int>()
  var free = FreePlaces { to_try: List.filled_by(entries.size, place => place) }
  spec var places = List.filled(entries.size, 0)
  for index, entry in reverse entries {
    invariant are_placed(entries, next_place, index, places, order, free)
    invariant are_packed(entries, next_place, index, places, free)
    invariant are_firsts(first_of_kind, entries, index, places)

    spec was_free = free
    spec was_order = order
    spec was_places = places
    spec was_first = first_of_kind
    edit first = first_of_kind.get_or_insert(entry.kind, entries.size)
    latest = min(entry.latest - next_place, first - 1)
    prove is_bound(latest, entries, next_place, index, places)
    place = free.take_last(latest) else {
      proof has_no_room(entries, next_place, index, places, order, was_free, latest)
      return none
    }

    first = place
    order[place] = index
    spec places = places.with_item_at(index, place)
    proof stays_placed(
      entries, next_place, index, was_places, was_order, was_free, latest, place, free,
    )
    proof stays_packed(
      entries, next_place, index, was_places, was_order, was_free, latest, place, free,
    )
  }

  proof ends_on_time(entries, next_place, places, order, free)
  order
}

// Takes the last free place that's no later than `latest`.
fn FreePlaces.take_last(edit self, latest: Int) -> Int? {
  proved require -1 <= latest < @to_try.size
  claim never panics
  claim terminates
  claim is_last_taken(result else -1, latest, old self, self)
  claim if result is some(place) { place >= 0 }

  var place = latest
  while place >= 0 and @to_try[place] != place {
    decreases place + 1

    // Each search halves the way for the next, so it takes logarithmic time on average.
    lower = @to_try[place]
    if lower >= 0 { @to_try[place] = @to_try[lower] }
    place = lower
  }

  if place < 0 { return none }
  @to_try[place] = place - 1
  place
}
