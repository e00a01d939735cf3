// Why an item that finds no free place shows that no order is allowed: it and those before the
// first free place are all held before that place, so they're one too many.
//
// `places` has the place of each entry from `done` on, counted from the next one.

part of repair

// `place` is the last free one up to `latest`, or -1 if there's none. It's no longer free.
spec fn is_last_taken(place: Int, latest: Int, before: FreePlaces, after: FreePlaces) -> Bool {
  -1 <= place <= latest
    and (place == -1 or before.has(place))
    and (every later in place + 1..latest + 1 { not before.has(later) })
    and after.to_try.size == before.to_try.size
    and every other in 0..before.to_try.size {
      after.has(other) == (other != place and before.has(other))
    }
}

spec fn are_placed<Kind: Equal>(
  entries: [Entry<Kind>],
  next_place: Int,
  done: Int,
  places: [Int],
  order: [Int],
  free: FreePlaces,
) -> Bool {
  count = entries.size
  0 <= done <= count
    and places.size == count
    and order.size == count
    and free.to_try.size == count
    and (every index in done..count {
      0 <= places[index] < count
        and order[places[index]] == index
        and not free.has(places[index])
        and entries[index].number <= next_place + places[index] <= entries[index].latest
    })
    and (every place, index in order {
      free.has(place) or (done <= index < count and places[index] == place)
    })
    and every index in done..count {
      every before in done..index {
        if entries[before].kind == entries[index].kind { places[before] < places[index] }
      }
    }
}

// The entry is due before this place, or else a later one of its kind is.
spec fn is_held_before<Kind: Equal>(entries: [Entry<Kind>], index: Int, place: Int) -> Bool {
  0 <= index < entries.size and any other in index..entries.size {
    entries[other].kind == entries[index].kind and entries[other].latest < place
  }
}

// No entry could have taken a free place that's after its own.
spec fn are_packed<Kind: Equal>(
  entries: [Entry<Kind>],
  next_place: Int,
  done: Int,
  places: [Int],
  free: FreePlaces,
) -> Bool {
  0 <= done and places.size == entries.size and every index in done..entries.size {
    every place in 0..entries.size {
      if place > places[index] and free.has(place) {
        is_held_before(entries, index, next_place + place)
      }
    }
  }
}

spec fn are_firsts<Kind: Key>(
  firsts: Map<Kind, Int>,
  entries: [Entry<Kind>],
  done: Int,
  places: [Int],
) -> Bool {
  0 <= done
    and places.size == entries.size
    and (every index in done..entries.size {
      firsts.get(entries[index].kind) is some(first) and first <= places[index]
    })
    and every kind, first in firsts {
      any index in done..entries.size { entries[index].kind == kind and places[index] == first }
    }
}

// The last place that an entry may take, once the later ones have theirs.
spec fn is_bound<Kind: Equal>(
  latest: Int,
  entries: [Entry<Kind>],
  next_place: Int,
  index: Int,
  places: [Int],
) -> Bool {
  0 <= index < entries.size
    and places.size == entries.size
    and latest < entries.size
    and next_place + latest <= entries[index].latest
    and (every later in index + 1..entries.size {
      if entries[later].kind == entries[index].kind { latest < places[later] }
    })
    and (latest == entries.size - 1
      or next_place + latest == entries[index].latest
      or any later in index + 1..entries.size {
        entries[later].kind == entries[index].kind and latest == places[later] - 1
      })
}

proof fn stays_placed<Kind: Equal>(
  entries: [Entry<Kind>],
  next_place: Int,
  index: Int,
  places: [Int],
  order: [Int],
  before: FreePlaces,
  latest: Int,
  place: Int,
  after: FreePlaces,
) {
  require are_in_turn(entries, next_place), is_bound(latest, entries, next_place, index, places)
  require are_placed(entries, next_place, index + 1, places, order, before)
  require place >= 0, is_last_taken(place, latest, before, after)
  claim are_placed(
    entries,
    next_place,
    index,
    places.with_item_at(index, place),
    order.with_item_at(place, index),
    after,
  )

  // The entry's own place is past, or else it's still free, so the entry isn't early.
  spec own = entries[index].number - next_place
  prove own < 0 or (own <= latest and before.has(own))
}

proof fn stays_packed<Kind: Equal>(
  entries: [Entry<Kind>],
  next_place: Int,
  index: Int,
  places: [Int],
  order: [Int],
  before: FreePlaces,
  latest: Int,
  place: Int,
  after: FreePlaces,
) {
  require is_bound(latest, entries, next_place, index, places)
  require are_placed(entries, next_place, index + 1, places, order, before)
  require are_packed(entries, next_place, index + 1, places, before)
  require place >= 0, is_last_taken(place, latest, before, after)
  claim are_packed(entries, next_place, index, places.with_item_at(index, place), after)
}

proof fn ends_on_time<Kind: Equal>(
  entries: [Entry<Kind>],
  next_place: Int,
  places: [Int],
  order: [Int],
  free: FreePlaces,
) {
  require are_placed(entries, next_place, 0, places, order, free)
  claim is_on_time(entries, next_place, order)
  claim every place, index in order { entries[index].number <= next_place + place }

  pigeonhole_in_range(places, place => place, 0, entries.size)
}

// No order has room for more entries before a place than there are places.
proof fn few_are_held<Kind: Equal>(
  entries: [Entry<Kind>],
  next_place: Int,
  held: [Int],
  end: Int,
  order: [Int],
) {
  require is_on_time(entries, next_place, order), end >= 0, held.all_distinct(index => index)
  require every index in held { is_held_before(entries, index, next_place + end) }
  claim held.size <= end

  pigeonhole_in_range(order, index => index, 0, entries.size)
  spec places = held.map(index => order.find(index) else 0)
  pigeonhole_in_range(places, place => place, 0, end)
}

proof fn has_no_room<Kind: Equal>(
  entries: [Entry<Kind>],
  next_place: Int,
  index: Int,
  places: [Int],
  order: [Int],
  free: FreePlaces,
  latest: Int,
) {
  require is_bound(latest, entries, next_place, index, places)
  require are_placed(entries, next_place, index + 1, places, order, free)
  require are_packed(entries, next_place, index + 1, places, free)
  require every place in 0..latest + 1 { not free.has(place) }
  claim every other: List<Int> { not is_on_time(entries, next_place, other) }

  if range_list(0, entries.size).find_where(place => free.has(place)) is some(end) {
    spec held = order[..end] + [index]
    prove every other: List<Int> { not is_on_time(entries, next_place, other) } by {
      if is_on_time(entries, next_place, other) {
        few_are_held(entries, next_place, held, end, other)
      }
    }
  } else {
    pigeonhole_in_range(order, other => other, index + 1, entries.size)
  }
}
