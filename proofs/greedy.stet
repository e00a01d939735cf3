// Why the greedy search always has a job that it can place next.

part of greedy

// These are jobs of one kind, in their original order.
spec fn are_jobs_of_kind(of_kind: [Job], kind: Int, jobs: [Job]) -> Bool {
  (every job in of_kind { job.kind == kind and jobs.get(job.index) == some(job) })
    and every at in 0..of_kind.size {
      every before in 0..at { of_kind[before].index < of_kind[at].index }
    }
}

// `waiting` has just the jobs that `deadlines` is waiting for, and they follow those of their kind
// that are in `order`.
spec fn is_progress(
  jobs: [Job],
  order: [Int],
  deadlines: Deadlines,
  waiting: [Deque<Job>],
) -> Bool {
  dues = deadlines.dues
  dues.size == jobs.size
    and deadlines.first_free == order.size
    and order.size <= jobs.size
    and fits_so_far(jobs, order)
    and (every job in jobs { 0 <= job.kind < waiting.size })
    and (every kind, of_kind in waiting { are_jobs_of_kind(of_kind.items(), kind, jobs) })
    and (every of_kind in waiting {
      every job in of_kind.items() { dues.get(job.index) == some(job.latest) }
    })
    and (every index, job in jobs {
      if dues[index] < jobs.size { waiting[job.kind].items().has(job) }
    })
    and every index in order {
      every job in waiting[jobs[index].kind].items() { index < job.index }
    }
}

spec fn next_job(waiting: [Deque<Job>], kind: Int) -> Job? {
  of_kind = try waiting.get(kind)
  of_kind.items().first()
}

// Each kind that has jobs is in just one of the maps, under its next job's key. The kind that's
// `running` is in neither.
spec fn are_filed(
  not_ready: SortedMap<(Int, Int), ()>,
  ready: SortedMap<(Int, Int, Int), ()>,
  waiting: [Deque<Job>],
  place: Int,
  running: Int?,
) -> Bool {
  not_ready.is_valid()
    and ready.is_valid()
    and not_ready.size + ready.size + Int(running is not none) <= waiting.size
    and (every entry in not_ready.entries() {
      next_job(waiting, entry.key.1) is some(job)
        and job.earliest == entry.key.0
        and running != entry.key.1
        and not ready.has(urgency(job))
    })
    and (every entry in ready.entries() {
      next_job(waiting, entry.key.2) is some(job)
        and urgency(job) == entry.key
        and running != entry.key.2
        and job.earliest <= place
    })
    and every kind in 0..waiting.size {
      if running != kind and next_job(waiting, kind) is some(job) {
        job.kind == kind and (not_ready.has((job.earliest, kind)) or ready.has(urgency(job)))
      }
    }
}

// No kind that could be in `ready` is left in `not_ready`.
spec fn Builder.is_awake(self) -> Bool {
  every entry in @not_ready.entries() { entry.key.0 > @order.size }
}

// The kind's next job can take the first free place, and leave room for all the others.
spec fn can_go(waiting: [Deque<Job>], kind: Int, deadlines: Deadlines) -> Bool {
  next_job(waiting, kind) is some(job)
    and job.earliest <= deadlines.first_free
    and deadlines.has_room_before(job.latest)
}

spec fn Builder.is_running(self, kind: Int) -> Bool {
  @running == kind and 0 <= kind < @waiting.size
}

spec fn Builder.can_run(self, kind: Int) -> Bool {
  can_go(@waiting, kind, @deadlines)
    and next_job(@waiting, kind) is some(job)
    and @ready.has(urgency(job))
}

// A job that's ready and due by `tight` means that the first of its kind is too.
proof fn some_kind_is_due(builder: Builder, tight: Int) {
  spec dues = builder.deadlines.dues

  require builder.running is none, builder.is_awake(), builder.order.size <= tight < dues.size
  require any index in 0..builder.order.size + 1 { dues[index] <= tight }

  claim builder.ready.entries().size > 0 and builder.ready.entries()[0].key.0 <= tight

  if dues[..builder.order.size + 1].find_where(due => due <= tight) is some(index) {
    job = builder.jobs[index]
    if next_job(builder.waiting, job.kind) is some(next) {
      prove builder.ready.first() is some(first) and first.key.0 <= tight
    }
  }
}
