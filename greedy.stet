// Builds an order from the front. It stays with one kind for as long as the limits allow, and then
// chooses the next by a simple rule.

import sorted { SortedSet }
import ./deadlines { Deadlines }
import ./jobs { Job, kind_count }
import ./rules { Cost }

// Only this many kinds, the most urgent ones, are compared at a switch. That keeps a queue with
// very many kinds from taking quadratic time.
const max_candidates = 32

// How to choose the next kind. Ties go to the one that's due first.
pub type Rule = most_urgent | cheapest | cheapest_per_job

// Each kind that still has jobs, apart from the one being run, is in `not_ready` or in `ready`.
type Builder {
  order: List<Int>,
  deadlines: Deadlines,
  waiting: List<Deque<Job>>,          // The jobs of each kind that aren't placed yet.
  not_ready: SortedSet<(Int, Int)>,   // The earliest place of a kind's next job, and the kind.
  ready: SortedSet<(Int, Int, Int)>,  // The `urgency` of a kind's next job.
}

// Returns an allowed order, which may cost more than the original.
pub fn build(jobs: [Job], cost: pure fn(Int, Int) -> Cost, rule: Rule) -> List<Int> {
  var builder = Builder.new(jobs), last_kind: Int? = none
  while builder.order.size < jobs.size {
    builder.wake_kinds()
    kind =
      builder.choose_kind(rule, next => if last_kind is some(last) { cost(last, next) } else { 1 })
    builder.add_run(kind)
    last_kind = kind
  }

  builder.order
}

// Sorts jobs by when they're due, and then by their original order.
fn urgency(job: Job) -> (Int, Int, Int) { (job.latest, job.index, job.kind) }

fn Builder.new(jobs: [Job]) -> Builder {
  var waiting = List.filled_by(kind_count(jobs), _ => Deque<Job>())
  for job in jobs { waiting[job.kind].push_back(job) }

  var not_ready = SortedSet<(Int, Int)>.new()
  for kind, of_kind in waiting { _ = not_ready.add((of_kind[0].earliest, kind)) }
  Builder { order: [], deadlines: Deadlines.new(jobs), waiting, not_ready, ready: SortedSet.new() }
}

fn Builder.wake_kinds(edit self) {
  while @not_ready.first() is some((earliest, kind)) and earliest <= @order.size {
    _ = @ready.add(urgency(@waiting[kind][0]))
    _ = @not_ready.pop_first()
  }
}

fn Builder.choose_kind(self, rule: Rule, cost_to: fn(Int) -> Cost) -> Int {
  tight = @deadlines.first_tight_place()
  var best: Int? = none, best_score = F64.infinity(), compared = 0
  for (latest, _, kind) in @ready.iter() {
    if latest > tight or compared == max_candidates { break }
    compared += 1
    score = match rule {
      :most_urgent => return kind
      :cheapest => F64(cost_to(kind))
      :cheapest_per_job => F64(cost_to(kind)) / F64(@longest_run(kind, tight))
    }

    if score < best_score { (best, best_score) = (kind, score) }
  }

  best else panic("every job that's placed leaves a queue that can be finished")
}

// An upper bound on the run of a kind whose next job can go now, found by binary search.
fn Builder.longest_run(self, kind: Int, tight: Int) -> Int {
  var low = 1, high = @waiting[kind].size
  while low < high {
    middle = (low + high) / 2
    job = @waiting[kind][middle]
    if job.earliest <= @order.size + middle and job.latest <= tight {
      low = middle + 1
    } else {
      high = middle
    }
  }

  low
}

fn Builder.add_run(edit self, kind: Int) {
  _ = @ready.remove(urgency(@waiting[kind][0]))
  while @waiting[kind].first() is some(job) {
    if job.earliest > @order.size or job.latest > @deadlines.first_tight_place() {
      _ = @not_ready.add((job.earliest, kind))
      return
    }

    @deadlines.fill(@order.size, job)
    @order.push(job.index)
    _ = @waiting[kind].pop_front()
  }
}
