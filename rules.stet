// Says which orders are allowed and what they cost. Nothing here depends on how an order is found.
//
// An order lists positions in the original queue, so [2, 0, 1] runs the third item first.

// A number of places in the queue.
pub type Places = Int where it >= 0

// The cost of one switch, in any unit that the caller likes.
pub type Cost = Int where it >= 0

// An item in the queue, and how many places it may move each way.
pub data Item<Kind> { kind: Kind, earlier: Places, later: Places }

pub spec fn has_each_item_once(order: [Int], count: Int) -> Bool {
  order.size == count
    and (every index in order { 0 <= index < count })
    and every place in 0..order.size {
      every before in 0..place { order[before] != order[place] }
    }
}

pub spec fn keeps_limits<Kind>(items: [Item<Kind>], order: [Int]) -> Bool {
  every place, index in order {
    items.get(index) is some(item) and index - item.earlier <= place <= index + item.later
  }
}

pub spec fn keeps_kinds_in_order<Kind: Equal>(items: [Item<Kind>], order: [Int]) -> Bool {
  every place in 0..order.size {
    every before in 0..place {
      if items.get(order[before])?.kind == items.get(order[place])?.kind {
        order[before] < order[place]
      }
    }
  }
}

pub spec fn keeps_rules<Kind: Equal>(items: [Item<Kind>], order: [Int]) -> Bool {
  has_each_item_once(order, items.size)
    and keeps_limits(items, order)
    and keeps_kinds_in_order(items, order)
}

pub spec fn is_original(order: [Int]) -> Bool {
  every place, index in order { index == place }
}

pub fn is_allowed<Kind: Key + Copy>(items: [Item<Kind>], order: [Int]) -> Bool {
  claim result == keeps_rules(items, order)

  if order.size != items.size { return false }

  // An item that's listed twice is caught too, since it doesn't come after itself.
  var last_of_kind = Map<Kind, Int>()
  for place, index in order {
    invariant every before in 0..place {
      items.get(order[before]) is some(seen)
        and last_of_kind.get(seen.kind) is some(latest)
        and order[before] <= latest
    }

    invariant every kind, latest in last_of_kind {
      any before in 0..place {
        order[before] == latest and items.get(latest)?.kind == some(kind)
      }
    }

    item = items.get(index) else return false
    if index - place > item.earlier or place - index > item.later { return false }
    if last_of_kind.get(item.kind) is some(last) and last >= index { return false }
    last_of_kind[item.kind] = index
  }

  true
}

// How many places the items have moved in all.
pub spec fn movement(order: [Int]) -> Int {
  claim result >= 0

  last = order.last() else return 0
  movement(order[..order.size - 1]) + (order.size - 1 - last).abs()
}

// A claim can only ask whether a named function returns, so it calls a closure through this.
pub fn call_cost<Kind>(cost: pure fn(Kind, Kind) -> Cost, from: Kind, to: Kind) -> Cost {
  cost(from, to)
}

// The cost of running some kinds one after another.
pub spec fn switching_cost<Kind: Equal>(
  kinds: [Kind],
  switch_cost: pure fn(Kind, Kind) -> Cost,
) -> Int {
  range_list(1, kinds.size).sum(place => {
    if kinds[place - 1] == kinds[place] { 0 } else { switch_cost(kinds[place - 1], kinds[place]) }
  })
}

// The same, on a line that may already be on some kind.
pub spec fn cost_from<Kind: Equal>(
  current_kind: Kind?,
  kinds: [Kind],
  switch_cost: pure fn(Kind, Kind) -> Cost,
) -> Int {
  switching_cost(if current_kind is some(kind) { [kind] + kinds } else { kinds }, switch_cost)
}

pub spec fn cost_of_order<Kind: Equal>(
  items: [Item<Kind>],
  order: [Int],
  switch_cost: pure fn(Kind, Kind) -> Cost,
) -> Int {
  require every index in order { 0 <= index < items.size }

  switching_cost(order.map(index => items[index].kind), switch_cost)
}

// The order keeps the rules. No other that does is cheaper, or is as cheap and moves the items
// less.
pub spec fn is_best<Kind: Equal>(
  items: [Item<Kind>],
  order: [Int],
  switch_cost: pure fn(Kind, Kind) -> Cost,
) -> Bool {
  keeps_rules(items, order) and every other: List<Int> {
    if keeps_rules(items, other) {
      (cost_of_order(items, order, switch_cost), movement(order))
        <= (cost_of_order(items, other, switch_cost), movement(other))
    }
  }
}

// No item is more than `limit` places from where it began.
pub spec fn moves_at_most(order: [Int], limit: Int) -> Bool {
  every place, index in order { index - limit <= place <= index + limit }
}

// No order would be better if every limit above `limit` were cut to that.
pub spec fn is_best_within<Kind: Equal>(
  items: [Item<Kind>],
  order: [Int],
  switch_cost: pure fn(Kind, Kind) -> Cost,
  limit: Int,
) -> Bool {
  keeps_rules(items, order) and every other: List<Int> {
    if keeps_rules(items, other) and moves_at_most(other, limit) {
      (cost_of_order(items, order, switch_cost), movement(order))
        <= (cost_of_order(items, other, switch_cost), movement(other))
    }
  }
}
