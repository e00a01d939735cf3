// Builds an order as a planner would if the kinds were widths. It splits the queue into blocks
// within which the items may go anywhere, and sorts those up and down in turn.

import ./cost_table { CostTable }
import ./jobs { Job, are_numbered, is_queue, kind_count }
import ./rules { Cost, Item }

// The cost of going from one kind to another and back, since one way may be free.
pub type Distance = i128 where it >= 0

// Returns how far each kind is from one at an end of their range. If they really lie on one scale,
// as widths do, the farthest from any of them is at an end, and the distances from there sort them.
internal fn kind_distances(
  jobs: [Job],
  table: CostTable,
  cost: pure fn(Int, Int) -> Cost,
) -> List<Distance> {
  proved require is_queue(jobs)
  claim never panics
  claim every job in jobs { job.kind < result.size }

  count = kind_count(jobs)
  first = jobs.first() else return []

  // This goes by the jobs, so that it doesn't matter how the kinds are numbered.
  from_first = distances_from(first.kind, count, table, cost)
  end = jobs.max_by(job => from_first[job.kind]) else first
  distances_from(end.kind, count, table, cost)
}

fn distances_from(
  from: Int,
  count: Size,
  table: CostTable,
  cost: pure fn(Int, Int) -> Cost,
) -> List<Distance> {
  List.filled_by(
    count,
    to => i128(table.get_or_ask(from, to, cost)) + table.get_or_ask(to, from, cost),
  )
}

// Returns an allowed order, which may cost more than the original. `distances` is from
// `kind_distances`.
internal fn sort<Kind: Equal>(
  items: [Item<Kind>],
  jobs: [Job],
  distances: [Distance],
  starts_rising: Bool,
) -> List<Int> {
  proved require is_queue(jobs), are_numbered(jobs, items)
  proved require every job in jobs { job.kind < distances.size }
  claim never panics
  claim terminates
  claim rules.keeps_rules(items, result)

  var order = List<Int>(), is_rising = starts_rising
  while order.size < items.size {
    // No item has left its block, so the order so far has just the items before the next one.
    invariant order.size <= items.size and rules.has_each_item_once(order, order.size)
    decreases items.size - order.size

    end = end_of_block(items, order.size)
    order.append(sort_block(jobs, order.size, end, distances, is_rising))
    is_rising = not is_rising
  }

  order
}

// The sort is stable, so the jobs of each kind keep their order.
fn sort_block(
  jobs: [Job],
  start: Int,
  end: Int,
  distances: [Distance],
  is_rising: Bool,
) -> List<Int> {
  proved require is_queue(jobs), 0 <= start <= end <= jobs.size
  proved require every job in jobs { job.kind < distances.size }
  claim never panics
  claim result.size == end - start and every index in result { start <= index < end }
  claim every at in 0..result.size {
    every before in 0..at {
      if jobs[result[before]].kind == jobs[result[at]].kind { result[before] < result[at] }
    }
  }

  direction = if is_rising { 1 } else { -1 }
  jobs[start..end].sorted_by(job => direction * distances[job.kind]).map(job => job.index)
}

// Finds the longest block from `start` in which every item may take any place. This reads the
// items' own limits, since the jobs' windows are narrowed to less than that.
fn end_of_block<Kind>(items: [Item<Kind>], start: Int) -> Int {
  proved require 0 <= start < items.size
  claim never panics
  claim terminates
  claim start < result <= items.size
  claim every index in start..result {
    index - items[index].earlier <= start and result - 1 <= index + items[index].later
  }

  var end = start, max_end = items.size
  while end < max_end and end - start <= items[end].earlier {
    invariant every index in start..end {
      index - items[index].earlier <= start and max_end - 1 <= index + items[index].later
    }

    max_end = end + 1 + min(items[end].later, max_end - end - 1)
    end += 1
  }

  end
}
