// Finds a cheapest order by dynamic programming, one place at a time.
//
// What can follow a partial order depends only on which jobs it has placed and on its last kind, so
// only the best partial order is kept for each such state. Jobs far behind the current place have
// all been placed, and those far ahead can't have been, so a set of jobs fits in one word. With
// limits of e and l, a place has at most C(e + l, e) * (l + 1) states, however long the queue is.

import ./jobs { Job, is_queue, previous_of_kind }
import ./rules { Cost }
import ./trail { Trail }

// The most jobs that a set can span. One bit of a u64 is spare, so that a shift can drop them all.
const max_span = 63

// Unused budget is saved up for this many places, and the search starts with all of that in hand.
const places_saved_up = 1_000

// The best partial order for one set of jobs and one last kind.
type State {
  cost: i128,
  distance: Int,  // How far its jobs have moved in all, which breaks ties.
  kind: Int?,
  step: Int?,     // Its last step in the Trail.
  sibling: Int?,  // Another state with the same set of jobs.
}

// All the states that have filled the same number of places. Bit i of a set stands for the job
// that's i after the first open one. `sets` leads to one state, and its siblings to the rest.
type Layer { sets: Map<u64, Int?> = Map(), states: List<State> = [] }

// Returns a cheapest order, and among those, one that moves the jobs least. Returns none if that
// takes more than `budget` states for each place, or if the limits are too wide to try.
pub fn search(jobs: [Job], cost: pure fn(Int, Int) -> Cost, budget: Size) -> List<Int>? {
  proved require is_queue(jobs)

  first_open = first_open_jobs(jobs)
  span = jobs.map(job => job.index - first_open[job.earliest] + 1).max() else 0
  if span > max_span { return none }

  previous = previous_of_kind(jobs)
  max_allowance = budget.saturating_mul(places_saved_up)
  var allowance = max_allowance, trail = Trail.new(), layer = Layer {}, next = Layer {}
  layer.add(0, State { cost: 0, distance: 0, kind: none, step: none, sibling: none })

  for place in 0..jobs.size {
    first = first_open[place]
    window = jobs[first..min(first + span, jobs.size)]
    ready = set_of(window, job => job.earliest <= place)
    due = set_of(window, job => job.latest == place)

    for placed, states in layer.sets {
      var choices = choices_after(placed, ready, due)
      while choices != 0 {
        bit = choices.trailing_zeros()
        choices &= choices - 1
        job = window[bit]
        if previous[job.index] is some(before) and before >= first {
          if not has_bit(placed, before - first) { continue }
        }

        // A set and its last kind say which job came last, so no state is reached twice.
        var state = layer.best_before(states, job.kind, cost)
        state.distance += (place - job.index).abs()
        state.step = trail.add(state.step, job.index)
        next.add((placed | (u64(1) << bit)) >> (first_open[place + 1] - first), state)
      }

      if next.states.size > allowance { return none }
    }

    allowance = min((allowance - next.states.size).saturating_add(budget), max_allowance)
    swap(edit layer, edit next)
    next.sets.clear()
    next.states.clear()
    if trail.is_overgrown() {
      steps = trail.prune(layer.states.map(state => state.step))
      for at, step in steps { layer.states[at].step = step }
    }
  }

  best = layer.states.min_by(state => (state.cost, state.distance))
    else panic("the original order is always allowed")
  trail.order_up_to(best.step)
}

// For each place, and for the end of the queue, finds the first job that may still be waiting.
fn first_open_jobs(jobs: [Job]) -> List<Int> {
  var first = 0
  List.filled_by(jobs.size + 1, place => {
    while first < jobs.size and jobs[first].latest < place { first += 1 }
    first
  })
}

fn set_of(window: [Job], is_member: fn(Job) -> Bool) -> u64 {
  var set: u64 = 0
  for bit, job in window { set |= u64(is_member(job)) << bit }
  set
}

fn has_bit(set: u64, bit: Int) -> Bool { ((set >> bit) & 1) == 1 }

// A job that's due has to go now, so two of them are a dead end.
fn choices_after(placed: u64, ready: u64, due: u64) -> u64 {
  overdue = due & ~placed
  match overdue.count_ones() {
    0 => ready & ~placed
    1 => overdue
    else => 0
  }
}

fn Layer.add(edit self, placed: u64, state: State) {
  sibling = replace(edit @sets.get_or_insert(placed, none), @states.size)
  @states.push(State { ..state, sibling })
}

// Returns the best of one set's states to switch to `kind` from, with that switch paid for.
fn Layer.best_before(self, states: Int?, kind: Int, cost: pure fn(Int, Int) -> Cost) -> State {
  var best: State? = none, rest = states
  while rest is some(at) {
    state = @states[at]
    rest = state.sibling
    total = state.cost + if state.kind is some(last) { cost(last, kind) } else { 0 }
    if best is some(other) and (other.cost, other.distance) <= (total, state.distance) { continue }
    best = State { ..state, cost: total, kind }
  }

  best else panic("every set has a state")
}
