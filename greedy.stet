// Builds an order from the front, choosing each next kind by a simple rule.

part proofs/greedy

import sorted { SortedMap }
import ./cost_table { CostTable }
import ./deadlines { Deadlines }
import ./jobs { Job, fits, fits_so_far, is_narrowed, is_queue, kind_count }
import ./rules { Cost }

// Only this many kinds, the most urgent ones, are compared at a switch. That keeps a queue with
// very many kinds from taking quadratic time.
const max_candidates = 32

// The habit compares every kind in a queue of up to this many jobs. In a longer one it compares
// fewer, so that it takes no longer in all.
const max_jobs_for_whole_habit = 2_048

// How to choose the next kind. Ties go to the one that's due first.
pub type Rule = most_urgent | cheapest | cheapest_per_job

// A job that can go next, and still leave an allowed order for the rest.
type Choice { kind: Int, index: Int }

// Each kind that still has jobs, apart from the one that's `running`, is in `not_ready` or in
// `ready`. They only have keys, but a SortedSet has no claims to prove anything from.
type Builder {
  order: List<Int>,
  deadlines: Deadlines,
  waiting: List<Deque<Job>>,              // The jobs of each kind that aren't placed yet.
  not_ready: SortedMap<(Int, Int), ()>,   // The earliest place of a kind's next job, and the kind.
  ready: SortedMap<(Int, Int, Int), ()>,  // The `urgency` of a kind's next job.
  jobs: ProofOnly<List<Job>>,
  running: ProofOnly<Int?>,
}
  claim is_queue(@jobs) and is_narrowed(@jobs)
  claim is_progress(@jobs, @order, @deadlines, @waiting)
  claim are_filed(@not_ready, @ready, @waiting, @order.size, @running)

// Stays with each kind for as long as the limits allow. Returns an allowed order, which may cost
// more than the original.
internal fn build(
  jobs: [Job],
  table: CostTable,
  cost: pure fn(Int, Int) -> Cost,
  rule: Rule,
) -> List<Int> {
  proved require is_queue(jobs), is_narrowed(jobs)
  claim never panics
  claim terminates
  claim fits(jobs, result)

  var builder = Builder.new(jobs), last_kind: Int? = none
  while builder.order.size < jobs.size {
    decreases jobs.size - builder.order.size

    builder.wake_kinds()
    kind = builder.choose_kind(rule, next => cost_to(next, last_kind, table, cost))
    builder.start_run(kind)
    builder.extend_run(kind)
    builder.end_run(kind)
    last_kind = kind
  }

  builder.order
}

// An operator's habit is to choose again after each job, and take the cheapest, or of those the
// earliest. Returns an allowed order, which may cost more than the original.
internal fn follow_habit(
  jobs: [Job],
  table: CostTable,
  cost: pure fn(Int, Int) -> Cost,
) -> List<Int> {
  proved require is_queue(jobs), is_narrowed(jobs)
  claim never panics
  claim terminates
  claim fits(jobs, result)

  var builder = Builder.new(jobs), last_kind: Int? = none
  while builder.order.size < jobs.size {
    decreases jobs.size - builder.order.size

    builder.wake_kinds()
    candidates = max(max_jobs_for_whole_habit.pow(2) / jobs.size, max_candidates)
    kind = best_kind(
      builder.choices(candidates),
      next => (cost_to(next, last_kind, table, cost), next.index),
    )
    builder.start_run(kind)
    builder.end_run(kind)
    last_kind = kind
  }

  builder.order
}

// Of the choices with the lowest score, this takes the first, which is the most urgent.
inline fn best_kind<Score: Ordered>(choices: [Choice], score_of: fn(Choice) -> Score) -> Int {
  choices.min_by(score_of)?.kind else panic("there's always a choice")
}

// At the start every kind costs the same. That's 1 and not 0, so that a longer run costs less per
// job.
inline fn cost_to(
  next: Choice,
  last_kind: Int?,
  table: CostTable,
  cost: pure fn(Int, Int) -> Cost,
) -> Cost {
  if last_kind is some(last) { table.get_or_ask(last, next.kind, cost) } else { 1 }
}

// Sorts jobs by when they're due, and then by their original order.
fn urgency(job: Job) -> (Int, Int, Int) { (job.latest, job.index, job.kind) }

fn Builder.new(jobs: [Job]) -> Builder {
  proved require is_queue(jobs), is_narrowed(jobs)
  claim never panics
  claim terminates
  claim result.jobs == jobs and result.running is none

  var waiting = List.filled_by(kind_count(jobs), _ => Deque<Job>())
  for at, job in jobs {
    invariant every kind, of_kind in waiting { are_jobs_of_kind(of_kind.items(), kind, jobs) }
    invariant every of_kind in waiting {
      every other in of_kind.items() { other.index < at }
    }

    invariant every other in jobs[..at] { waiting[other.kind].items().has(other) }

    waiting[job.kind].push_back(job)
  }

  var not_ready = SortedMap<(Int, Int), ()>.new()
  for kind, of_kind in waiting {
    invariant not_ready.is_valid() and not_ready.size <= kind
    invariant every entry in not_ready.entries() {
      next_job(waiting, entry.key.1)?.earliest == entry.key.0
    }

    invariant every done in 0..kind {
      if next_job(waiting, done) is some(job) { not_ready.has((job.earliest, done)) }
    }

    if of_kind.first() is some(job) { add_key(edit not_ready, (job.earliest, kind)) }
  }

  Builder {
    order: [],
    deadlines: Deadlines.new(jobs),
    waiting,
    not_ready,
    ready: SortedMap.new(),
    jobs: proof_only(jobs),
    running: proof_only(none),
  }
}

fn Builder.wake_kinds(edit self) {
  proved require @running is none
  claim never panics
  claim terminates
  claim @jobs == old @jobs and @order == old @order and @running is none and @is_awake()

  while @not_ready.first()?.key is some((earliest, kind)) and earliest <= @order.size {
    invariant are_filed(@not_ready, @ready, @waiting, @order.size, none)
    decreases @not_ready.size

    add_key(edit @ready, urgency(@waiting[kind][0]))
    _ = @not_ready.pop_first()
  }
}

// Returns the most urgent choices, up to `count` of them.
fn Builder.choices(self, count: Int) -> List<Choice> {
  proved require @order.size < @jobs.size, @running is none, @is_awake(), count > 0
  claim never panics
  claim terminates
  claim result.size > 0 and every choice in result { @can_run(choice.kind) }

  tight = @deadlines.first_tight_place()
  proof some_kind_is_due(self, tight)
  var choices = List<Choice>()
  choices.reserve(Size(min(count, @ready.size)))
  for entry in @ready.iter() {
    invariant every other in _rest.entries() { @ready.entries().has(other) }

    (latest, index, kind) = entry.key
    if latest > tight or choices.size == count { break }
    prove @can_run(kind)
    choices.push(Choice { kind, index })
  }

  choices
}

fn Builder.choose_kind(self, rule: Rule, cost_of: fn(Choice) -> Cost) -> Int {
  proved require @order.size < @jobs.size, @running is none, @is_awake()
  claim never panics
  claim terminates
  claim @can_run(result)

  match rule {
    :most_urgent => @choices(1)[0].kind
    :cheapest => best_kind(@choices(max_candidates), next => F64(cost_of(next)))
    :cheapest_per_job => {
      tight = @deadlines.first_tight_place()
      choices = @choices(max_candidates)

      // Without this step, the proof takes half a minute.
      prove every next in choices { 0 <= next.kind < @waiting.size }
      best_kind(choices, next => F64(cost_of(next)) / F64(@longest_run(next.kind, tight)))
    }
  }
}

// An upper bound on the run of a kind whose next job can go now, found by binary search.
fn Builder.longest_run(self, kind: Int, tight: Int) -> Int {
  proved require 0 <= kind < @waiting.size
  claim never panics
  claim terminates

  var low = 1, high = @waiting[kind].size
  while low < high {
    middle = (low + high) / 2
    job = @waiting[kind][middle]
    if job.earliest <= @order.size + middle and job.latest <= tight {
      low = middle + 1
    } else {
      high = middle
    }
  }

  low
}

// Places the kind's next job.
fn Builder.start_run(edit self, kind: Int) {
  proved require @running is none, @can_run(kind)
  claim never panics
  claim terminates
  claim @jobs == old @jobs and @order.size > old @order.size and @is_running(kind)

  _ = @ready.remove(urgency(@waiting[kind][0]))
  @running = proof_only(kind)
  @place_next(kind)
}

// Places more of the kind's jobs, until the next isn't ready or another kind's is due.
fn Builder.extend_run(edit self, kind: Int) {
  proved require @is_running(kind)
  claim never panics
  claim terminates
  claim @jobs == old @jobs and @order.size >= old @order.size and @is_running(kind)

  spec count = @jobs.size
  while @waiting[kind].first() is some(job) {
    decreases count - @order.size

    prove next_job(@waiting, kind) == job
    if job.earliest > @order.size or job.latest > @deadlines.first_tight_place() { return }
    @place_next(kind)
  }
}

fn Builder.end_run(edit self, kind: Int) {
  proved require @is_running(kind)
  claim never panics
  claim terminates
  claim @jobs == old @jobs and @order == old @order and @running is none

  if @waiting[kind].first() is some(job) { add_key(edit @not_ready, (job.earliest, kind)) }
  @running = proof_only(none)
}

fn Builder.place_next(edit self, kind: Int) {
  proved require @is_running(kind), can_go(@waiting, kind, @deadlines)
  claim never panics
  claim terminates
  claim @jobs == old @jobs and @order.size == old @order.size + 1 and @is_running(kind)

  job = @waiting[kind][0]
  prove next_job(@waiting, kind) == job
  @deadlines.fill(@order.size, job)
  @order.push(job.index)
  _ = @waiting[kind].pop_front()
}

// The `require` shows the prover that the map isn't full.
fn add_key<K: Key + Ordered>(edit keys: SortedMap<K, ()>, take key: K) {
  require keys.size < Size.max_items()
  claim never panics

  _ = keys.put(key, ())
}
