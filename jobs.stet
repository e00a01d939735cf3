// Turns the caller's items into the plain numbers that the searches work on.

part proofs/jobs

import ./rules { Cost, Item, call_cost }

// An item's position in the original queue, the number of its kind, and the first and last places
// that it may take.
pub data Job { index: Int, kind: Int, earliest: Int, latest: Int }

// A job's kind is a position in `kinds`.
pub data Queue<Kind> { jobs: List<Job>, kinds: List<Kind> }

// Every job's window is inside the queue, and includes its original position.
pub spec fn is_queue(jobs: [Job]) -> Bool {
  every index, job in jobs {
    job.index == index
      and 0 <= job.earliest <= index <= job.latest < jobs.size
      and 0 <= job.kind < jobs.size
  }
}

// Both ends of the window rise strictly from each job to the next of its kind.
pub spec fn is_narrowed(jobs: [Job]) -> Bool {
  every index in 0..jobs.size {
    every before in 0..index {
      if jobs[before].kind == jobs[index].kind {
        jobs[before].earliest < jobs[index].earliest and jobs[before].latest < jobs[index].latest
      }
    }
  }
}

// The jobs that are placed so far are in their windows, and those of one kind are in order.
pub spec fn fits_so_far(jobs: [Job], order: [Int]) -> Bool {
  (every place, index in order {
    0 <= index < jobs.size and jobs[index].earliest <= place <= jobs[index].latest
  })
    and every place in 0..order.size {
      every before in 0..place {
        if jobs[order[before]].kind == jobs[order[place]].kind { order[before] < order[place] }
      }
    }
}

pub spec fn fits(jobs: [Job], order: [Int]) -> Bool {
  order.size == jobs.size and fits_so_far(jobs, order)
}

pub spec fn original_of(jobs: [Job]) -> [Int] { jobs.map(job => job.index) }

// What it costs to run some jobs in this order.
pub spec fn order_cost(jobs: [Job], order: [Int], cost: pure fn(Int, Int) -> Cost) -> Int {
  claim 0 <= result <= order.size * Int.max_value()

  if order.size == 0 { return 0 }
  start = order[..order.size - 1]
  order_cost(jobs, start, cost) + cost_after(last_kind(jobs, start), last_kind(jobs, order), cost)
}

pub spec fn last_kind(jobs: [Job], order: [Int]) -> Int? { jobs.get(try order.last())?.kind }

pub spec fn cost_after(from: Int?, to: Int?, cost: pure fn(Int, Int) -> Cost) -> Int {
  opaque

  claim 0 <= result <= Int.max_value()

  // Asking whether it returns keeps the claims provable for an importer whose costs may panic.
  if from is some(a)
      and to is some(b)
      and fits_int(a)
      and fits_int(b)
      and call_cost(cost, a, b) returns _ {
    call_cost(cost, a, b)
  } else {
    0
  }
}

// Asking about this switch doesn't panic.
pub spec fn has_cost(from: Int, to: Int, cost: pure fn(Int, Int) -> Cost) -> Bool {
  fits_int(from) and fits_int(to) and call_cost(cost, from, to) returns _
}

spec fn fits_int(n: Int) -> Bool { Int.min_value() <= n <= Int.max_value() }

pub fn queue_of<Kind: Key + Copy>(items: [Item<Kind>]) -> Queue<Kind> {
  claim never panics
  claim is_queue(result.jobs) and is_narrowed(result.jobs)
  claim has_kinds_of(result.jobs, result.kinds, items)
  claim every order: List<Int> { fits(result.jobs, order) == rules.keeps_rules(items, order) }

  var kinds = Map<Kind, Bool>(), jobs = List<Job>()
  for index, item in items {
    invariant has_kinds_of(jobs, kinds.keys(), items[..index])
    invariant every at, job in jobs { has_window_of(job, items, at) }

    jobs.push(Job {
      index,
      kind: kinds.position_or_insert(item.kind, true),
      earliest: index - min(item.earlier, index),
      latest: index + min(item.later, items.size - 1 - index),
    })
  }

  prove every order: List<Int> { fits(jobs, order) == rules.keeps_rules(items, order) }

  narrow_windows(edit jobs)
  Queue { jobs, kinds: kinds.keys() }
}

// Each kind is listed once, and each job has the number of its item's.
pub spec fn has_kinds_of<Kind: Equal>(jobs: [Job], kinds: [Kind], items: [Item<Kind>]) -> Bool {
  jobs.size == items.size
    and kinds.size <= items.size
    and (every index, job in jobs {
      0 <= job.kind < kinds.size and kinds[job.kind] == items[index].kind
    })
    and every kind in 0..kinds.size {
      every before in 0..kind { kinds[before] != kinds[kind] }
    }
}

// Items of one kind have jobs with the same number for it.
pub spec fn are_numbered<Kind: Equal>(jobs: [Job], items: [Item<Kind>]) -> Bool {
  jobs.size == items.size and every a, first in items {
    every b, second in items {
      if first.kind == second.kind { jobs[a].kind == jobs[b].kind }
    }
  }
}

// The jobs are ready to search, and allow the same orders as the items do.
pub spec fn are_jobs_of<Kind: Equal>(jobs: [Job], items: [Item<Kind>]) -> Bool {
  is_queue(jobs)
    and is_narrowed(jobs)
    and are_numbered(jobs, items)
    and every order: List<Int> { fits(jobs, order) == rules.keeps_rules(items, order) }
}

// Returns the same jobs, standing in this order.
internal fn in_order(jobs: [Job], order: [Int]) -> List<Job> {
  proved require is_queue(jobs), is_narrowed(jobs), fits(jobs, order)
  claim never panics
  claim is_queue(result) and is_narrowed(result) and are_moved(result, jobs, order)

  List.filled_by(jobs.size, place => Job { ..jobs[order[place]], index: place })
}

// Returns the same jobs, with none allowed to move further forward than it may fall back.
internal fn without_long_jumps(jobs: [Job]) -> List<Job> {
  proved require is_queue(jobs)
  claim never panics
  claim is_queue(result) and is_narrowed(result) and is_tighter(result, jobs)

  var limited =
    jobs.map(job => Job { ..job, earliest: max(job.earliest, 2 * job.index - job.latest) })
  narrow_windows(edit limited)
  limited
}

// Returns the same jobs, with none allowed to move more than `limit` places either way.
internal fn with_limits_cut(jobs: [Job], limit: Size) -> List<Job> {
  proved require is_queue(jobs)
  claim never panics
  claim is_queue(result) and is_tighter(result, jobs) and are_within(result, limit)
  claim every order: List<Int> {
    if fits(jobs, order) and rules.moves_at_most(order, limit) { fits(result, order) }
  }

  jobs.map(job => Job {
    ..job,
    earliest: max(job.earliest, job.index - limit),
    latest: min(job.latest, job.index + limit),
  })
}

pub spec fn are_within(jobs: [Job], limit: Int) -> Bool {
  every job in jobs {
    job.index - limit <= job.earliest and job.latest <= job.index + limit
  }
}

// They're the same jobs, and no window has grown.
pub spec fn is_tighter(jobs: [Job], wider: [Job]) -> Bool {
  jobs.size == wider.size and every index, job in jobs {
    job.kind == wider[index].kind
      and wider[index].earliest <= job.earliest
      and job.latest <= wider[index].latest
  }
}

// Takes out the places that a job could only reach by passing one of its own kind.
fn narrow_windows(edit jobs: [Job]) {
  proved require is_queue(jobs)
  claim never panics
  claim is_queue(jobs) and is_narrowed(jobs) and is_tighter(jobs, old jobs)
  claim every order: List<Int> { fits(jobs, order) == fits(old jobs, order) }

  previous = previous_of_kind(jobs)
  for index in 0..jobs.size {
    // No order is lost, so a search of the narrow windows misses none.
    invariant every order: List<Int> {
      if fits(old jobs, order) { fits(jobs, order) }
    }

    invariant every later in 0..index {
      every at in 0..later {
        if jobs[at].kind == jobs[later].kind { jobs[at].earliest < jobs[later].earliest }
      }
    }

    before = previous[index] else continue
    spec wider = jobs
    jobs[index].earliest = max(jobs[index].earliest, jobs[before].earliest + 1)
    prove every order: List<Int> {
      if fits(wider, order) { fits(jobs, order) }
    } by {
      if fits(wider, order) { keeps_apart(wider, order, before, index) }
    }
  }

  for index in reverse 0..jobs.size {
    invariant is_queue(jobs) and is_tighter(jobs, old jobs)

    invariant every later in index..jobs.size {
      if previous[later] is some(at) { jobs[at].latest < jobs[later].latest }
    }

    before = previous[index] else continue
    spec wider = jobs
    jobs[before].latest = min(jobs[before].latest, jobs[index].latest - 1)
    prove every order: List<Int> {
      if fits(wider, order) { fits(jobs, order) }
    } by {
      if fits(wider, order) { keeps_apart(wider, order, before, index) }
    }
  }

  prove every later in 0..jobs.size {
    every at in 0..later {
      if jobs[at].kind == jobs[later].kind { jobs[at].latest < jobs[later].latest }
    }
  }
}

internal fn kind_count(jobs: [Job]) -> Int {
  proved require is_queue(jobs)
  claim never panics
  claim 0 <= result <= jobs.size
  claim every job in jobs { job.kind < result }

  (jobs.max_by(job => job.kind)?.kind else -1) + 1
}

// For each job, finds the position of the last one before it that has the same kind.
internal fn previous_of_kind(jobs: [Job]) -> List<Int?> {
  proved require is_queue(jobs)
  claim never panics
  claim result.size == jobs.size
  claim every index, job in jobs { is_last_of_kind(jobs, job.kind, index, result[index]) }

  var last_of_kind = List<Int?>.filled(kind_count(jobs), none), previous = List<Int?>()
  for position, job in jobs {
    invariant every kind, last in last_of_kind { is_last_of_kind(jobs, kind, position, last) }

    previous.push(replace(edit last_of_kind[job.kind], position))
  }

  previous
}

// `last` is the last job of this kind that comes before `end`, or none if there's no such job.
pub spec fn is_last_of_kind(jobs: [Job], kind: Int, end: Int, last: Int?) -> Bool {
  0 <= end <= jobs.size
    and (if last is some(at) { 0 <= at < end and jobs[at].kind == kind })
    and every index in 0..end {
      if jobs[index].kind == kind { last is some(at) and index <= at }
    }
}

// An order that fits leaves no job out.
pub proof fn has_every_job(jobs: [Job], order: [Int]) {
  require fits(jobs, order)
  claim every index in 0..jobs.size { order.has(index) }

  pigeonhole_in_range(order, index => index, 0, jobs.size)
}
