// Why it's enough to plan the waiting items as a queue of their own. An order of their positions
// keeps that queue's rules exactly if the same order of their numbers is allowed.

part of live

spec fn numbers_of<Kind>(entries: [Entry<Kind>]) -> [Int] { entries.map(entry => entry.number) }

spec fn are_entries_of<Kind>(entries: [Entry<Kind>], items: [Item<Kind>]) -> Bool {
  every entry in entries {
    items.get(entry.number) is some(item)
      and identical(entry.kind, item.kind)
      and entry.earliest == max(entry.number - item.earlier, 0)
      and entry.latest == min(entry.number + item.later, Int.max_value())
  }
}

// What a live queue's claims say of its fields.
spec fn is_shift<Kind: Equal>(items: [Item<Kind>], ran: [Int], entries: [Entry<Kind>]) -> Bool {
  items.size <= Int.max_value()
    and are_entries_of(entries, items)
    and can_follow(items, ran, numbers_of(entries))
}

spec fn is_front<Kind>(front: [Item<Kind>], entries: [Entry<Kind>], next_place: Int) -> Bool {
  front.size <= entries.size and every at, item in front {
    identical(item.kind, entries[at].kind)
      and item.earlier == min(next_place + at - entries[at].earliest, at)
      and item.later == entries[at].latest - (next_place + at)
  }
}

// The entries at the front are in this order, and the rest are where they were.
spec fn is_rearranged<Kind>(after: [Entry<Kind>], before: [Entry<Kind>], order: [Int]) -> Bool {
  after.size == before.size and every at, entry in after {
    before.get(source_of(at, order)) is some(source) and identical(entry, source)
  }
}

spec fn source_of(at: Int, order: [Int]) -> Int { order.get(at) else at }

proof fn entries_are_in_place<Kind: Equal>(
  items: [Item<Kind>],
  ran: [Int],
  entries: [Entry<Kind>],
) {
  require is_shift(items, ran, entries)
  claim items.size == ran.size + entries.size
  claim every at, entry in entries { entry.earliest <= ran.size + at <= entry.latest }
  claim every at in 0..entries.size {
    every before in 0..at {
      entries[before].number != entries[at].number
        and if entries[before].kind == entries[at].kind {
          entries[before].number < entries[at].number
        }
    }
  }
}

proof fn stays_allowed<Kind: Equal>(
  items: [Item<Kind>],
  ran: [Int],
  before: [Entry<Kind>],
  front: [Item<Kind>],
  order: [Int],
  after: [Entry<Kind>],
) {
  require is_shift(items, ran, before), is_front(front, before, ran.size)
  require keeps_rules(front, order), is_rearranged(after, before, order)
  claim is_shift(items, ran, after)

  spec was = ran + numbers_of(before)
  spec whole_order = ran + numbers_of(after)
  prove every place, number in whole_order {
    number
      == was[if place < ran.size { place } else { ran.size + source_of(place - ran.size, order) }]
  }
}

proof fn only_entries_wait<Kind: Equal>(items: [Item<Kind>], ran: [Int], entries: [Entry<Kind>]) {
  require is_shift(items, ran, entries)
  claim every entry in entries { 0 <= entry.number < items.size and not ran.has(entry.number) }
  claim every number in 0..items.size { ran.has(number) or numbers_of(entries).has(number) }

  spec whole_order = ran + numbers_of(entries)
  pigeonhole_in_range(whole_order, number => number, 0, items.size)
}

// `front` has every waiting item.
proof fn positions_keep_rules<Kind: Equal>(
  items: [Item<Kind>],
  ran: [Int],
  entries: [Entry<Kind>],
  front: [Item<Kind>],
  order: [Int],
) {
  spec positions = positions_in(numbers_of(entries), order)

  require is_shift(items, ran, entries), can_follow(items, ran, order)
  require is_front(front, entries, ran.size), front.size == entries.size

  claim keeps_rules(front, positions)
  claim every place, at in positions { entries.get(at)?.number == order[place] }

  only_entries_wait(items, ran, entries)
  prove every number in order { numbers_of(entries).has(number) }
}

// None of the reasons to refuse the last of these items applies.
spec fn has_room_to_jump<Kind: Equal>(front: [Item<Kind>]) -> Bool {
  last = front.size - 1
  last >= 0
    and front[last].earlier >= last
    and (every at in 0..last { front[at].kind != front[last].kind })
    and every place in 1..front.size { not jump.are_held_before(front, place) }
}

proof fn allowed_start_has_room<Kind: Equal>(
  items: [Item<Kind>],
  ran: [Int],
  entries: [Entry<Kind>],
  front: [Item<Kind>],
  all: [Item<Kind>],
  order: [Int],
) {
  require is_shift(items, ran, entries), can_follow(items, ran, order)
  require is_front(front, entries, ran.size), front.size > 0
  require is_front(all, entries, ran.size), all.size == entries.size
  require order.first() == entries[front.size - 1].number
  claim has_room_to_jump(front)

  spec positions = positions_in(numbers_of(entries), order)
  positions_keep_rules(items, ran, entries, all, order)
  pigeonhole_in_range(positions, at => at, 0, all.size)
  prove every place in 1..front.size { not jump.are_held_before(front, place) } by {
    if jump.are_held_before(front, place) { jump.none_can_jump(front, all, place, positions) }
  }
}

// If the items that one passes may keep their order, each of them can wait one place longer.
proof fn all_can_wait<Kind: Equal>(
  items: [Item<Kind>],
  ran: [Int],
  entries: [Entry<Kind>],
  at: Int,
) {
  spec order = [entries[at].number] + numbers_of(entries).without(at)

  require is_shift(items, ran, entries), 0 <= at < entries.size, can_follow(items, ran, order)

  claim every ahead in 0..at { entries[ahead].latest > ran.size + ahead }
}

// `all` has every item that's waiting in `queue`.
spec fn is_all_of<Kind: Key + Copy>(all: [Item<Kind>], queue: LiveQueue<Kind>) -> Bool {
  entries = queue.waiting.items()
  is_shift(queue.items, queue.ran, entries)
    and is_front(all, entries, queue.ran.size)
    and all.size == entries.size
}

proof fn kinds_match<Kind: Key + Copy>(queue: LiveQueue<Kind>, all: [Item<Kind>]) {
  require is_all_of(all, queue)
  claim all.map(item => item.kind) == queue.kinds_of(queue.standing())
}

proof fn positions_match<Kind: Key + Copy>(
  queue: LiveQueue<Kind>,
  all: [Item<Kind>],
  order: [Int],
  after: [Entry<Kind>],
) {
  require is_all_of(all, queue), keeps_rules(all, order)
  require is_rearranged(after, queue.waiting.items(), order)
  claim positions_in(queue.standing(), numbers_of(after)) == order
  claim order.map(at => all[at].kind) == queue.kinds_of(numbers_of(after))
  claim if rules.is_original(order) { numbers_of(after) == queue.standing() }
}

proof fn stays_unbeaten<Kind: Key + Copy>(
  queue: LiveQueue<Kind>,
  all: [Item<Kind>],
  plan: Plan<Kind>,
  order: [Int],
  switch_cost: pure fn(Kind, Kind) -> Cost,
  budget: Int,
) {
  require is_all_of(all, queue), positions_in(queue.standing(), order) == plan.order

  // An importer whose costs may panic couldn't prove this condition if it were a `require`.
  claim if is_cheap_for_items(
    queue.current_kind, all, plan.order, plan.cost, plan.is_proven_best, switch_cost, budget,
  ) {
    queue.is_unbeaten(order, plan.cost, plan.is_proven_best, switch_cost, budget)
  }

  prove every other: List<Int> {
    positions = positions_in(queue.standing(), other)
    if queue.allows(other) {
      keeps_rules(all, positions) and positions.map(at => all[at].kind) == queue.kinds_of(other)
    }
  } by {
    if queue.allows(other) {
      positions_keep_rules(queue.items, queue.ran, queue.waiting.items(), all, other)
    }
  }
}

// The entries are the items that haven't run, in any order, and those that have kept their limits.
spec fn are_waiting<Kind>(entries: [Entry<Kind>], items: [Item<Kind>], ran: [Int]) -> Bool {
  items.size <= Int.max_value()
    and items.size == ran.size + entries.size
    and are_entries_of(entries, items)
    and rules.keeps_limits(items, ran)
    and ran.all_distinct(number => number)
    and entries.all_distinct(entry => entry.number)
    and (every entry in entries { ran.size <= entry.latest and not ran.has(entry.number) })
    and every number in 0..items.size {
      ran.has(number) or any entry in entries { entry.number == number }
    }
}

proof fn on_time_is_allowed<Kind: Equal>(
  items: [Item<Kind>],
  ran: [Int],
  entries: [Entry<Kind>],
  order: [Int],
) {
  require are_waiting(entries, items, ran), repair.are_in_turn(entries, ran.size)
  require repair.is_on_time(entries, ran.size, order)
  require every place, index in order { entries[index].number <= ran.size + place }
  claim is_shift(items, ran, order.map(index => entries[index]))
}

proof fn positions_are_on_time<Kind: Equal>(
  items: [Item<Kind>],
  ran: [Int],
  entries: [Entry<Kind>],
  order: [Int],
) {
  spec positions = positions_in(numbers_of(entries), order)

  require are_waiting(entries, items, ran), repair.are_in_turn(entries, ran.size)
  require can_follow(items, ran, order)

  claim repair.is_on_time(entries, ran.size, positions)

  prove every number in order { not ran.has(number) }
}

proof fn allowed_is_on_time<Kind: Equal>(items: [Item<Kind>], ran: [Int], entries: [Entry<Kind>]) {
  require are_waiting(entries, items, ran), repair.are_in_turn(entries, ran.size)
  claim (any order: List<Int> { repair.is_on_time(entries, ran.size, order) })
    or every order: List<Int> { not can_follow(items, ran, order) }

  prove every order: List<Int> {
    if can_follow(items, ran, order) {
      repair.is_on_time(entries, ran.size, positions_in(numbers_of(entries), order))
    }
  } by {
    positions_are_on_time(items, ran, entries, order)
  }
}
