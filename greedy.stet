// Builds an order from the front, choosing each next kind by a simple rule.

part proofs/greedy

import sorted { SortedMap }
import ./cost_table { CostTable }
import ./deadlines { Deadlines }
import ./jobs { Job, fits, fits_so_far, is_narrowed, is_queue, kind_count }
import ./rules { Cost }

// Only this many kinds, the most urgent ones, are compared at a switch. That keeps a queue with
// very many kinds from taking quadratic time.
const max_candidates = 32

// The habit compares every kind in a queue of up to this many jobs. In a longer one it compares
// fewer, so that it takes no longer in all.
const max_jobs_for_whole_habit = 2_048

// How to choose the next kind. The first three stay with a kind for as long as the limits allow,
// and ties go to the one that's due first. The habit is an operator's: it chooses again after each
// job, and takes the cheapest, with ties going to the earliest.
pub type Rule = most_urgent | cheapest | cheapest_per_job | habit

fn Rule.candidate_count(self, job_count: Int) -> Int {
  require job_count > 0
  claim result > 0

  if self is not :habit { return max_candidates }
  max(max_jobs_for_whole_habit.pow(2) / job_count, max_candidates)
}

// Each kind that still has jobs, apart from the one being run, is in `not_ready` or in `ready`.
// They only have keys, but a SortedSet has no claims to prove anything from.
type Builder {
  order: List<Int>,
  deadlines: Deadlines,
  waiting: List<Deque<Job>>,              // The jobs of each kind that aren't placed yet.
  not_ready: SortedMap<(Int, Int), ()>,   // The earliest place of a kind's next job, and the kind.
  ready: SortedMap<(Int, Int, Int), ()>,  // The `urgency` of a kind's next job.
  jobs: ProofOnly<List<Job>>,
}
  claim is_queue(@jobs) and is_narrowed(@jobs)
  claim is_progress(@jobs, @order, @deadlines, @waiting)
  claim are_filed(@not_ready, @ready, @waiting, @order.size, none)

// Returns an allowed order, which may cost more than the original.
internal fn build(
  jobs: [Job],
  table: CostTable,
  cost: pure fn(Int, Int) -> Cost,
  rule: Rule,
) -> List<Int> {
  proved require is_queue(jobs), is_narrowed(jobs)
  claim never panics
  claim terminates
  claim fits(jobs, result)

  var builder = Builder.new(jobs), last_kind: Int? = none
  while builder.order.size < jobs.size {
    decreases jobs.size - builder.order.size

    builder.wake_kinds()
    kind = builder.choose_kind(rule, rule.candidate_count(jobs.size), next => {
      if last_kind is some(last) { table.get_or_ask(last, next, cost) } else { 1 }
    })

    builder.add_run(kind, if rule is :habit { builder.order.size + 1 } else { jobs.size })
    last_kind = kind
  }

  builder.order
}

// Sorts jobs by when they're due, and then by their original order.
fn urgency(job: Job) -> (Int, Int, Int) { (job.latest, job.index, job.kind) }

fn Builder.new(jobs: [Job]) -> Builder {
  proved require is_queue(jobs), is_narrowed(jobs)
  claim never panics
  claim terminates
  claim result.jobs == jobs

  var waiting = List.filled_by(kind_count(jobs), _ => Deque<Job>())
  for at, job in jobs {
    invariant every kind, of_kind in waiting { are_jobs_of_kind(of_kind.items(), kind, jobs) }
    invariant every of_kind in waiting {
      every other in of_kind.items() { other.index < at }
    }

    invariant every other in jobs[..at] { waiting[other.kind].items().has(other) }

    waiting[job.kind].push_back(job)
  }

  var not_ready = SortedMap<(Int, Int), ()>.new()
  for kind, of_kind in waiting {
    invariant not_ready.is_valid() and not_ready.size <= kind
    invariant every entry in not_ready.entries() {
      next_job(waiting, entry.key.1)?.earliest == entry.key.0
    }

    invariant every done in 0..kind {
      if next_job(waiting, done) is some(job) { not_ready.has((job.earliest, done)) }
    }

    if of_kind.first() is some(job) { add_key(edit not_ready, (job.earliest, kind)) }
  }

  Builder {
    order: [],
    deadlines: Deadlines.new(jobs),
    waiting,
    not_ready,
    ready: SortedMap.new(),
    jobs: proof_only(jobs),
  }
}

fn Builder.wake_kinds(edit self) {
  claim never panics
  claim terminates
  claim @jobs == old @jobs and @order == old @order and @is_awake()

  while @not_ready.first()?.key is some((earliest, kind)) and earliest <= @order.size {
    invariant are_filed(@not_ready, @ready, @waiting, @order.size, none)
    decreases @not_ready.size

    add_key(edit @ready, urgency(@waiting[kind][0]))
    _ = @not_ready.pop_first()
  }
}

fn Builder.choose_kind(self, rule: Rule, candidates: Int, cost_to: fn(Int) -> Cost) -> Int {
  proved require @order.size < @jobs.size, @is_awake(), candidates > 0
  claim never panics
  claim terminates
  claim @can_run(result)

  tight = @deadlines.first_tight_place()
  proof some_kind_is_due(self, tight)
  var best: Int? = none, best_score = (0.0, 0, 0), compared = 0
  for entry in @ready.iter() {
    invariant if best is some(kind) {
      @can_run(kind)
    } else {
      compared == 0 and _rest.entries() == @ready.entries()
    }

    invariant best is not none or (_rest.entries().size > 0 and _rest.entries()[0].key.0 <= tight)
    invariant every other in _rest.entries() { @ready.entries().has(other) }

    (latest, index, kind) = entry.key
    if latest > tight or compared == candidates { break }
    prove @can_run(kind)
    compared += 1

    // The habit has to tell any two costs apart, which a float can't.
    score: (F64, Int, Int) = match rule {
      :most_urgent => return kind
      :cheapest => (F64(cost_to(kind)), 0, 0)
      :cheapest_per_job => (F64(cost_to(kind)) / F64(@longest_run(kind, tight)), 0, 0)
      :habit => (0.0, cost_to(kind), index)
    }

    if best is none or score < best_score { (best, best_score) = (kind, score) }
  }

  best else panic("every job that's placed leaves a queue that can be finished")
}

// An upper bound on the run of a kind whose next job can go now, found by binary search.
fn Builder.longest_run(self, kind: Int, tight: Int) -> Int {
  proved require 0 <= kind < @waiting.size
  claim never panics
  claim terminates

  var low = 1, high = @waiting[kind].size
  while low < high {
    middle = (low + high) / 2
    job = @waiting[kind][middle]
    if job.earliest <= @order.size + middle and job.latest <= tight {
      low = middle + 1
    } else {
      high = middle
    }
  }

  low
}

// The run stops before the place `end`, if the limits haven't stopped it by then.
fn Builder.add_run(edit self, kind: Int, end: Int) {
  proved require @can_run(kind), @order.size < end
  claim never panics
  claim terminates
  claim @jobs == old @jobs and @order.size > old @order.size

  spec count = @jobs.size
  _ = @ready.remove(urgency(@waiting[kind][0]))
  while @waiting[kind].first() is some(job) {
    invariant are_filed(@not_ready, @ready, @waiting, @order.size, kind)

    // The first job is sure to go, so a run is never empty.
    invariant @order.size > old @order.size or can_go(@waiting, kind, @deadlines)
    decreases count - @order.size

    prove next_job(@waiting, kind) == job
    proof next_is_waiting(@jobs, @order, @deadlines, @waiting, kind)
    if @order.size == end
        or job.earliest > @order.size
        or job.latest > @deadlines.first_tight_place() {
      add_key(edit @not_ready, (job.earliest, kind))
      return
    }

    spec order = @order
    spec deadlines = @deadlines
    spec waiting = @waiting
    @deadlines.fill(@order.size, job)
    @order.push(job.index)
    _ = @waiting[kind].pop_front()
    proof placing_is_progress(@jobs, order, deadlines, waiting, kind, @deadlines, @waiting)
  }
}

// The `require` shows the prover that the map isn't full.
fn add_key<K: Key + Ordered>(edit keys: SortedMap<K, ()>, take key: K) {
  require keys.size < Size.max_items()
  claim never panics

  _ = keys.put(key, ())
}
