// Lemmas for jobs.stet.

part of jobs

spec fn has_window_of<Kind>(job: Job, items: [Item<Kind>], index: Int) -> Bool {
  items.get(index) is some(item)
    and job.index == index
    and job.earliest == max(index - item.earlier, 0)
    and job.latest == min(index + item.later, items.size - 1)
}

// Before their windows are narrowed, the jobs allow just the orders that the items do.
proof fn same_orders<Kind: Equal>(jobs: [Job], kinds: [Kind], items: [Item<Kind>], order: [Int]) {
  require has_kinds_of(jobs, kinds, items)
  require every index, job in jobs { has_window_of(job, items, index) }
  claim fits(jobs, order) == rules.keeps_rules(items, order)

  prove every a in 0..jobs.size {
    every b in 0..jobs.size {
      (jobs[a].kind == jobs[b].kind) == (items[a].kind == items[b].kind)
    }
  }
}

// Of two jobs of one kind, the first is placed before the second's last place, and the second after
// the first's first place.
proof fn keeps_apart(jobs: [Job], order: [Int], first: Int, second: Int) {
  require fits(jobs, order), 0 <= first < second < jobs.size, jobs[first].kind == jobs[second].kind
  claim every place, index in order {
    (if index == first { place < jobs[second].latest })
      and (if index == second { place > jobs[first].earliest })
  }

  has_every_job(jobs, order)
  prove order.has(first) and order.has(second)
}
