// A slow model, written from the spec alone, and the queues that the tests share.

import random
import ./rules { Cost, Item, Places }

pub type Color = Int where 0 <= it < 4
pub type Limit = Int where 0 <= it <= 8

// A queue that's small enough to try every order of. Its costs may be lopsided, zero or dearer than
// a detour, and those from a color to itself must be ignored.
pub data Sample { entries: List<(Color, Limit, Limit)>, costs: [u8; 16] } where entries.size <= 8

pub fn Sample.items(self) -> List<Item<Int>> {
  @entries.map(((kind, earlier, later)) => Item<Int> { kind, earlier, later })
}

pub fn Sample.cost(self, from: Int, to: Int) -> Cost { @costs[from * 4 + to] }

pub fn letters(kinds: Str, earlier: Places, later: Places) -> List<Item<Int>> {
  kinds.bytes.map(kind => Item<Int> { kind, earlier, later })
}

pub fn random_items(
  seed: Int,
  size: Size,
  kinds: Size,
  earlier: Places,
  later: Places,
) -> List<Item<Int>> {
  var rng = random.new(seed)
  List.filled_by(size, _ => Item { kind: rng.below(kinds), earlier, later })
}

// A queue whose items have limits of their own, from 0 to `max_limit`.
pub fn mixed_items(seed: Int, size: Size, kinds: Size, max_limit: Size) -> List<Item<Int>> {
  var rng = random.new(seed)
  List.filled_by(size, _ => Item {
    kind: rng.below(kinds),
    earlier: rng.below(max_limit + 1),
    later: rng.below(max_limit + 1),
  })
}

pub fn flat_cost(_from: Int, _to: Int) -> Cost { 1 }

pub fn uneven_cost(from: Int, to: Int) -> Cost { 1 + (from * 7 + to * 13 + from * to) % 10 }

pub fn down_is_forbidden(from: Int, to: Int) -> Cost {
  if from < to { 1 } else { Int.max_value() }
}

pub fn cost_of(items: [Item<Int>], order: [Int], cost: fn(Int, Int) -> Cost) -> Int {
  var total = 0
  for place in 1..order.size {
    (from, to) = (items[order[place - 1]].kind, items[order[place]].kind)
    if from != to { total += cost(from, to) }
  }

  total
}

pub fn distance_of(order: [Int]) -> Int {
  var total = 0
  for place, index in order { total += (place - index).abs() }
  total
}

pub fn allowed_orders(items: [Item<Int>]) -> List<List<Int>> { allowed_orders_from(items, []) }

// The allowed orders that begin with `start`. Those items have run, so their kinds no longer
// matter.
pub fn allowed_orders_from(items: [Item<Int>], start: [Int]) -> List<List<Int>> {
  var orders: List<List<Int>> = [copy start]
  for place in start.size..items.size {
    var longer = List<List<Int>>()
    for order in orders {
      for index, item in items {
        if order.has(index) or index - place > item.earlier or place - index > item.later {
          continue
        }

        planned = order[start.size..]
        if planned.any(other => other > index and items[other].kind == item.kind) { continue }
        longer.push(order + [index])
      }
    }

    orders = longer
  }

  orders
}

// The lowest cost of any allowed order, and the least movement that it can be had with.
pub fn best_score(items: [Item<Int>], cost: fn(Int, Int) -> Cost) -> (Int, Int)? {
  allowed_orders(items).map(order => (cost_of(items, order, cost), distance_of(order))).min()
}

// The same answer for a long queue with few kinds. Since items of one kind keep their order, a
// partial order is known by how many of each kind it has, and by its last kind. Kinds start at 0.
pub fn best_score_by_counts(items: [Item<Int>], cost: fn(Int, Int) -> Cost) -> (Int, Int)? {
  kinds = (items.map(item => item.kind).max() else -1) + 1
  var of_kind = List.filled_by(kinds, _ => List<Int>())
  for index, item in items { of_kind[item.kind].push(index) }

  var scores = Map<(List<Int>, Int?), (Int, Int)>()
  scores[(List.filled(kinds, 0), none)] = (0, 0)
  for place in 0..items.size {
    var longer = Map<(List<Int>, Int?), (Int, Int)>()
    for (counts, last), (paid, moved) in scores {
      next = List.filled_by(kinds, kind => of_kind[kind].get(counts[kind]))
      if next.any(head => head is some(index) and place - index > items[index].later) { continue }
      for kind, head in next {
        index = head else continue
        if index - place > items[index].earlier { continue }
        price = if last is some(from) and from != kind { cost(from, kind) } else { 0 }
        score = (paid + price, moved + (place - index).abs())
        var more = copy counts
        more[kind] += 1
        edit best = longer.get_or_insert((more, kind), score)
        if score < best { best = score }
      }
    }

    scores = longer
  }

  scores.values().min()
}

test "the two ways to find the best score agree" (sample: Sample) {
  expect best_score_by_counts(sample.items(), (a, b) => sample.cost(a, b))
    == best_score(sample.items(), (a, b) => sample.cost(a, b))
}
