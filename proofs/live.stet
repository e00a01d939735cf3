// Why it's enough to plan the waiting items as a queue of their own. An order of their positions
// keeps that queue's rules exactly if the same order of their numbers is allowed.

part of live

spec fn numbers_of<Kind>(entries: [Entry<Kind>]) -> [Int] { entries.map(entry => entry.number) }

spec fn are_entries_of<Kind>(entries: [Entry<Kind>], items: [Item<Kind>]) -> Bool {
  every entry in entries {
    items.get(entry.number) is some(item)
      and identical(entry.kind, item.kind)
      and entry.earliest == max(entry.number - item.earlier, 0)
      and entry.latest == min(entry.number + item.later, Int.max_value())
  }
}

// What a live queue's claims say of its fields.
spec fn is_shift<Kind: Equal>(items: [Item<Kind>], ran: [Int], entries: [Entry<Kind>]) -> Bool {
  items.size <= Int.max_value()
    and are_entries_of(entries, items)
    and keeps_rules(items, ran + numbers_of(entries))
}

spec fn is_front<Kind>(front: [Item<Kind>], entries: [Entry<Kind>], next_place: Int) -> Bool {
  front.size <= entries.size and every at, item in front {
    identical(item.kind, entries[at].kind)
      and item.earlier == min(next_place + at - entries[at].earliest, at)
      and item.later == entries[at].latest - (next_place + at)
  }
}

// The entries at the front are in this order, and the rest are where they were.
spec fn is_rearranged<Kind>(after: [Entry<Kind>], before: [Entry<Kind>], order: [Int]) -> Bool {
  after.size == before.size and every at, entry in after {
    before.get(source_of(at, order)) is some(source) and identical(entry, source)
  }
}

spec fn source_of(at: Int, order: [Int]) -> Int { order.get(at) else at }

proof fn entries_are_in_place<Kind: Equal>(
  items: [Item<Kind>],
  ran: [Int],
  entries: [Entry<Kind>],
) {
  require is_shift(items, ran, entries)
  claim items.size == ran.size + entries.size
  claim every at, entry in entries { entry.earliest <= ran.size + at <= entry.latest }
  claim every at in 0..entries.size {
    every before in 0..at {
      entries[before].number != entries[at].number
        and if entries[before].kind == entries[at].kind {
          entries[before].number < entries[at].number
        }
    }
  }

  prove every at, entry in entries { (ran + numbers_of(entries))[ran.size + at] == entry.number }
}

proof fn stays_allowed<Kind: Equal>(
  items: [Item<Kind>],
  ran: [Int],
  before: [Entry<Kind>],
  front: [Item<Kind>],
  order: [Int],
  after: [Entry<Kind>],
) {
  require is_shift(items, ran, before), is_front(front, before, ran.size)
  require keeps_rules(front, order), is_rearranged(after, before, order)
  claim is_shift(items, ran, after)

  entries_are_in_place(items, ran, before)
  spec was = ran + numbers_of(before)
  spec line = ran + numbers_of(after)
  prove are_entries_of(after, items)
  prove every place, number in line {
    number
      == was[if place < ran.size { place } else { ran.size + source_of(place - ran.size, order) }]
  }

  prove rules.has_each_item_once(line, items.size)
  prove rules.keeps_limits(items, line)
  prove rules.keeps_kinds_in_order(items, line)
}
