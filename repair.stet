// Finds an allowed order for the waiting items from their kinds and limits alone.

import ./live { Entry }

// For a free place, `to_try` has that place. For one that's taken, it has a lower one or -1, and
// none between the two is free.
type FreePlaces { to_try: List<Int> }

// Returns positions in `entries`, which are in order of arrival and have to fill the places from
// `next_place` on. Returns none if no order is allowed.
//
// Starting with the newest, each item takes the last free place that's within its limit and ahead
// of the later items of its kind. None of them is early, since its own place is still free then.
internal fn allowed_order<Kind: Key + Copy>(entries: [Entry<Kind>], next_place: Int) -> List<Int>? {
  var order = List.filled(entries.size, 0), first_of_kind = Map<Kind, Int>()
  var free = FreePlaces { to_try: List.filled_by(entries.size, place => place) }
  for index, entry in reverse entries {
    edit first = first_of_kind.get_or_insert(entry.kind, entries.size)
    first = try free.take_last(min(entry.latest - next_place, first - 1))
    order[first] = index
  }

  order
}

// Takes the last free place that's no later than `latest`.
fn FreePlaces.take_last(edit self, latest: Int) -> Int? {
  var place = latest
  while place >= 0 and @to_try[place] != place {
    // Each search halves the way for the next, so it takes logarithmic time on average.
    lower = @to_try[place]
    if lower >= 0 { @to_try[place] = @to_try[lower] }
    place = lower
  }

  if place < 0 { return none }
  @to_try[place] = place - 1
  place
}
