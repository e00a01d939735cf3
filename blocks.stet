// Builds an order as a planner would if the kinds were widths. It splits the queue into blocks
// within which the items may go anywhere, and sorts those up and down in turn.

part proofs/blocks

import ./cost_table { CostTable }
import ./jobs { Job, are_jobs_of, are_moved, are_numbered, fits, is_queue, kind_count }
import ./rules { Cost, Item }

// The cost of going from one kind to another and back, since one way may be free.
pub type Distance = i128 where it >= 0

// Returns where each block ends, if the items stand in `order`. This goes by the items' own limits,
// since the jobs' windows are narrowed to less than that.
internal fn split<Kind>(items: [Item<Kind>], order: [Int]) -> List<Int> {
  proved require order.size == items.size, rules.keeps_limits(items, order)
  claim never panics
  claim terminates
  claim are_ends(result, items.size) and may_go_anywhere(items, order, result)

  var ends = List<Int>(), start = 0
  while start < items.size {
    // The blocks so far cover the places before `start`.
    invariant start <= items.size and are_ends(ends, start) and may_go_anywhere(items, order, ends)
    decreases items.size - start

    start = end_of_block(items, order, start)
    ends.push(start)
  }

  ends
}

// The same, for items that stand in their original order.
internal fn split_as_given<Kind: Equal>(items: [Item<Kind>], jobs: [Job]) -> List<Int> {
  proved require are_jobs_of(jobs, items)
  claim never panics
  claim terminates
  claim are_blocks_of(result, jobs)

  original = jobs.map(job => job.index)
  ends = split(items, original)
  proof suit_the_jobs(ends, items, jobs, original, jobs)
  ends
}

// Finds the longest block from `start` in which every item may take any place.
fn end_of_block<Kind>(items: [Item<Kind>], order: [Int], start: Int) -> Int {
  proved require 0 <= start < order.size, order.size == items.size, rules.keeps_limits(items, order)
  claim never panics
  claim terminates
  claim start < result <= items.size
  claim every at in start..result { may_take(items, order[at], start, result) }

  var end = start, max_end = items.size
  while end < max_end and order[end] - start <= items[order[end]].earlier {
    invariant every at in start..end { may_take(items, order[at], start, max_end) }

    index = order[end]
    max_end = index + 1 + min(items[index].later, max_end - index - 1)
    end += 1
  }

  end
}

// Returns how far each kind is from one at an end of their range. If they really lie on one scale,
// as widths do, the farthest from any of them is at an end, and the distances from there sort them.
internal fn kind_distances(
  jobs: [Job],
  table: CostTable,
  cost: pure fn(Int, Int) -> Cost,
) -> List<Distance> {
  proved require is_queue(jobs)
  claim never panics
  claim every job in jobs { job.kind < result.size }

  count = kind_count(jobs)
  first = jobs.first() else return []

  // This goes by the jobs, so that it doesn't matter how the kinds are numbered.
  from_first = distances_from(first.kind, count, table, cost)
  end = jobs.max_by(job => from_first[job.kind]) else first
  distances_from(end.kind, count, table, cost)
}

fn distances_from(
  from: Int,
  count: Size,
  table: CostTable,
  cost: pure fn(Int, Int) -> Cost,
) -> List<Distance> {
  List.filled_by(
    count,
    to => i128(table.get_or_ask(from, to, cost)) + table.get_or_ask(to, from, cost),
  )
}

// Returns an allowed order, which may cost more than the original. `ends` is from `split`, and
// `distances` is from `kind_distances`.
internal fn sort(
  jobs: [Job],
  ends: [Int],
  distances: [Distance],
  starts_rising: Bool,
) -> List<Int> {
  proved require is_queue(jobs), are_blocks_of(ends, jobs)
  proved require every job in jobs { job.kind < distances.size }
  claim never panics
  claim terminates
  claim fits(jobs, result)

  var order = List<Int>(), is_rising = starts_rising
  for at, end in ends {
    invariant order.size == (ends[..at].last() else 0) and only_shuffles(jobs, ends, order)

    order.append(sort_block(jobs, order.size, end, distances, is_rising))
    is_rising = not is_rising
  }

  order
}

// The sort is stable, so the jobs of each kind keep their order.
fn sort_block(
  jobs: [Job],
  start: Int,
  end: Int,
  distances: [Distance],
  is_rising: Bool,
) -> List<Int> {
  proved require is_queue(jobs), 0 <= start <= end <= jobs.size
  proved require every job in jobs { job.kind < distances.size }
  claim never panics
  claim result.size == end - start and every index in result { start <= index < end }
  claim every at in 0..result.size {
    every before in 0..at {
      if jobs[result[before]].kind == jobs[result[at]].kind { result[before] < result[at] }
    }
  }

  direction = if is_rising { 1 } else { -1 }
  jobs[start..end].sorted_by(job => direction * distances[job.kind]).map(job => job.index)
}
