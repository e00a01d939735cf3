// Turns the caller's items into the plain numbers that the searches work on.

import ./rules { Item }

// An item's position in the original queue, the number of its kind, and the first and last places
// that it may take. Every job's window includes its original position.
pub data Job { index: Int, kind: Int, earliest: Int, latest: Int }

// A job's kind is a position in `kinds`.
pub data Queue<Kind> { jobs: List<Job>, kinds: List<Kind> }

pub fn queue_of<Kind: Key + Copy>(items: [Item<Kind>]) -> Queue<Kind> {
  var kinds = Map<Kind, Bool>(), jobs = List<Job>()
  for index, item in items {
    jobs.push(Job {
      index,
      kind: kinds.position_or_insert(item.kind, true),
      earliest: index - min(item.earlier, index),
      latest: index + min(item.later, items.size - 1 - index),
    })
  }

  narrow_windows(edit jobs)
  Queue { jobs, kinds: kinds.keys() }
}

// Returns the same jobs, with none allowed to move further forward than it may fall back.
pub fn without_long_jumps(jobs: [Job]) -> List<Job> {
  var limited =
    jobs.map(job => Job { ..job, earliest: max(job.earliest, 2 * job.index - job.latest) })
  narrow_windows(edit limited)
  limited
}

// Takes out the places that a job could only reach by passing one of its own kind. Afterward, both
// ends of the window rise strictly from each job to the next of its kind.
fn narrow_windows(edit jobs: [Job]) {
  previous = previous_of_kind(jobs)
  for index in 0..jobs.size {
    before = previous[index] else continue
    jobs[index].earliest = max(jobs[index].earliest, jobs[before].earliest + 1)
  }

  for index in reverse 0..jobs.size {
    before = previous[index] else continue
    jobs[before].latest = min(jobs[before].latest, jobs[index].latest - 1)
  }
}

pub fn kind_count(jobs: [Job]) -> Int { (jobs.max_by(job => job.kind)?.kind else -1) + 1 }

// For each job, finds the position of the last one before it that has the same kind.
pub fn previous_of_kind(jobs: [Job]) -> List<Int?> {
  var last_of_kind = List<Int?>.filled(kind_count(jobs), none), previous = List<Int?>()
  for position, job in jobs {
    previous.push(replace(edit last_of_kind[job.kind], position))
  }

  previous
}
