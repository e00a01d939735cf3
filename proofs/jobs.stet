// Lemmas for jobs.stet.

part of jobs

spec fn has_window_of<Kind>(job: Job, items: [Item<Kind>], index: Int) -> Bool {
  items.get(index) is some(item)
    and job.index == index
    and job.earliest == max(index - item.earlier, 0)
    and job.latest == min(index + item.later, items.size - 1)
}

// Of two jobs of one kind, the first is placed before the second's last place, and the second after
// the first's first place.
proof fn keeps_apart(jobs: [Job], order: [Int], first: Int, second: Int) {
  require fits(jobs, order), 0 <= first < second < jobs.size, jobs[first].kind == jobs[second].kind
  claim every place, index in order {
    (if index == first { place < jobs[second].latest })
      and (if index == second { place > jobs[first].earliest })
  }

  has_every_job(jobs, order)
}

// `moved` has the same jobs, standing in the order `start`.
pub spec fn are_moved(moved: [Job], jobs: [Job], start: [Int]) -> Bool {
  fits(jobs, start) and moved.size == jobs.size and every place, job in moved {
    job.index == place
      and job.kind == jobs[start[place]].kind
      and job.earliest == jobs[start[place]].earliest
      and job.latest == jobs[start[place]].latest
  }
}

pub proof fn moved_fits(jobs: [Job], start: [Int], moved: [Job], order: [Int]) {
  require are_moved(moved, jobs, start), every at in order { 0 <= at < jobs.size }
  claim fits(moved, order) == fits(jobs, order.map(at => start[at]))
}
