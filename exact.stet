// Finds a cheapest order by dynamic programming, one place at a time.
//
// What can follow a partial order depends only on which jobs it has placed and on its last kind, so
// only the best partial order is kept for each such state. Jobs far behind the current place have
// all been placed, and those far ahead can't have been, so a set of jobs fits in one word. With
// limits of e and l, a place has at most C(e + l, e) * (l + 1) states, however long the queue is.

part proofs/exact

import ./cost_table { CostTable }
import ./jobs {
  Job, are_within, cost_after, fits, fits_so_far, has_every_job, is_last_of_kind, is_queue,
  last_kind, order_cost, previous_of_kind,
}
import ./memory { Meter, make_room }
import ./rules { Cost, movement }
import ./trail { Trail }

// The most jobs that a set can span. One bit of a u64 is spare, so that a shift can drop them all.
const max_span = 63

// Unused budget is saved up for this many places, and the search starts with all of that in hand.
const places_saved_up = 1_000

// Costs are loaded this many places before they're needed.
const places_to_prefetch = 3

// No list can be longer than this, so as a budget or a number of bytes, it never runs out.
pub const unlimited: Size = 1 << 56

// The best partial order for one set of jobs and one last kind.
type State {
  cost: i128,
  distance: Int,  // How far its jobs have moved in all, which breaks ties.
  kind: Int?,
  step: Int?,     // Its last step in the Trail.
  sibling: Int?,  // Another state with the same set of jobs.
  placed: ProofOnly<u64>,
  order: ProofOnly<List<Int>>,
  source: ProofOnly<Int>,  // The state that it extends, in the layer before.
}

// All the states that have filled the same number of places. Bit i of a set stands for the job
// that's i after the first open one. `sets` leads to one state, and its siblings to the rest.
type Layer { sets: Map<u64, Int?> = Map(), states: List<State> = [] }
  claim every state in @states { @sets.has(state.placed) }
  claim every set, last in @sets {
    last is not none and is_last_with(@states, set, @states.size, last)
  }
  claim every at, state in @states { is_last_with(@states, state.placed, at, state.sibling) }

// What's the same for all the states that are about to fill one place. `first` is the first open
// job, and `closing` is how many stop being open once the place is filled.
type Frame { place: Int, first: Int, closing: Int, ready: u64, due: u64 }

// No order that fits is cheaper than this one, or is as cheap and moves the jobs less.
pub spec fn is_best(jobs: [Job], order: [Int], cost: pure fn(Int, Int) -> Cost) -> Bool {
  every other: List<Int> {
    if fits(jobs, other) {
      (order_cost(jobs, order, cost), movement(order))
        <= (order_cost(jobs, other, cost), movement(other))
    }
  }
}

// Returns a cheapest order, and among those, one that moves the jobs least. Returns none if that
// takes more than `budget` states for each place, or more memory than `max_bytes` allows, or if the
// limits are too wide to try.
internal fn search(
  jobs: [Job],
  edit table: CostTable,
  cost: pure fn(Int, Int) -> Cost,
  budget: Size,
  max_bytes: Size = memory.search_limit,
) -> List<Int>? {
  proved require is_queue(jobs), table.is_for(cost)
  claim never panics
  claim terminates
  claim table.is_for(cost)
  claim if result is some(order) { fits(jobs, order) and is_best(jobs, order, cost) }
  claim if budget == unlimited and max_bytes == unlimited and are_within(jobs, max_span / 2) {
    result is not none
  }

  first_open = first_open_jobs(jobs)
  span = jobs.map(job => job.index - first_open[job.earliest] + 1).max() else 0
  if span > max_span { return none }

  previous = previous_of_kind(jobs)
  max_allowance = budget.saturating_mul(places_saved_up)
  var allowance = max_allowance, meter = Meter.new()
  var trail = Trail.new(), layer = Layer {}, next = Layer {}
  layer.add(0, State {
    cost: 0,
    distance: 0,
    kind: none,
    step: none,
    sibling: none,
    placed: proof_only(0),
    order: proof_only([]),
    source: proof_only(0),
  })

  proof starts_well(layer.states, jobs, cost)
  for place in 0..jobs.size {
    invariant allowance >= budget and next.states.size == 0
    invariant are_sound(layer.states, jobs, place, first_open[place], cost)
    invariant beat_all(layer.states, jobs, place, first_open[place], cost)

    if table.is_large() {
      prefetch(table, jobs, place + span + places_to_prefetch, span)
    }

    frame = frame_at(jobs, first_open, span, place)
    meter.begin_place(place, max_bytes)
    for placed, states in layer.sets {
      invariant next.states.size <= allowance
      invariant every set, _ in layer.sets {
        _rest.has(set) or is_extended(next.states, layer.states, set, jobs, frame, cost)
      }

      spec before = next.states
      next.extend(layer, placed, states, jobs, previous, frame, edit table, cost, edit trail)
      prove every set, _ in layer.sets {
        if is_extended(before, layer.states, set, jobs, frame, cost) {
          is_extended(next.states, layer.states, set, jobs, frame, cost)
        }
      } by {
        stays_extended(before, next.states, layer.states, set, jobs, frame, cost)
      }

      meter.record(next.states.size, next.sets.size, trail.step_count())
      if next.states.size > allowance or meter.is_over_limit() { return none }
    }

    proof still_beat_all(layer.states, next.states, jobs, frame, cost)
    allowance = min((allowance - next.states.size).saturating_add(budget), max_allowance)
    swap(edit layer, edit next)
    next.clear()
    if trail.is_overgrown() {
      spec unpruned = layer.states
      layer.prune(edit trail)
      proof ignore_steps(unpruned, layer.states, jobs, place + 1, first_open[place + 1], cost)
    }
  }

  proof ends_well(layer.states, jobs, first_open[jobs.size], cost)
  best = layer.states.min_by(state => (state.cost, state.distance))
    else panic("the original order is always allowed")
  trail.order_up_to(best.step)
}

// Loads the switches between the job at `index` and the few before it. With wider limits, each is
// used so often that the wait doesn't matter.
inline fn prefetch(table: CostTable, jobs: [Job], index: Int, span: Int) {
  kind = jobs.get(index)?.kind else return
  for job in jobs[..index].last_items(Size(span.clamp(0, 8))) { table.prefetch(job.kind, kind) }
}

// For each place, and for the end of the queue, finds the first job that may still be waiting.
fn first_open_jobs(jobs: [Job]) -> List<Int> {
  proved require is_queue(jobs)
  claim never panics
  claim terminates
  claim result.size == jobs.size + 1
  claim every place, first in result { is_first_open(jobs, place, first) }

  var firsts = List<Int>(), first = 0
  for place in 0..jobs.size + 1 {
    invariant 0 <= first <= jobs.size and every index in 0..first { jobs[index].latest < place }

    while first < jobs.size and jobs[first].latest < place { first += 1 }
    firsts.push(first)
  }

  firsts
}

inline fn frame_at(jobs: [Job], first_open: [Int], span: Int, place: Int) -> Frame {
  proved require is_queue(jobs), 0 <= place < jobs.size, first_open.size == jobs.size + 1
  proved require every at, first in first_open { is_first_open(jobs, at, first) }
  proved require span <= max_span, every job in jobs { job.index - first_open[job.earliest] < span }
  claim never panics
  claim is_frame(result, jobs) and result.place == place and result.first == first_open[place]
  claim result.first + result.closing == first_open[place + 1]

  first = first_open[place]
  prove first <= place < first + span
  prove first <= first_open[place + 1] <= first + span
  window = jobs[first..min(first + span, jobs.size)]
  Frame {
    place,
    first,
    closing: first_open[place + 1] - first,
    ready: set_of(window, job => job.earliest <= place),
    due: set_of(window, job => job.latest == place),
  }
}

fn set_of(window: [Job], is_member: fn(Job) -> Bool) -> u64 {
  proved require window.size <= max_span
  claim never panics
  claim every bit in 0..64 {
    has_bit(result, bit) == (bit < window.size and is_member(window[bit]))
  }

  var set: u64 = 0
  for bit, job in window { set |= u64(is_member(job)) << bit }

  set
}

// A job that's due has to go now, so two of them are a dead end.
fn choices_after(placed: u64, ready: u64, due: u64) -> u64 {
  claim every bit in 0..64 {
    if has_bit(ready, bit) or not has_bit(due, bit) {
      has_bit(result, bit)
        == (has_bit(ready, bit) and not has_bit(placed, bit) and every other in 0..64 {
          other == bit or not has_bit(due, other) or has_bit(placed, other)
        })
    }
  }

  overdue = due & ~placed
  match overdue.count_ones() {
    0 => ready & ~placed
    1 => overdue
    else => 0
  }
}

// Adds a state for each job that can follow the set `placed`, whose states in `layer` start at
// `states`.
inline fn Layer.extend(
  edit self,
  layer: Layer,
  placed: u64,
  states: Int?,
  jobs: [Job],
  previous: [Int?],
  frame: Frame,
  edit table: CostTable,
  cost: pure fn(Int, Int) -> Cost,
  edit trail: Trail,
) {
  proved require table.is_for(cost)
  proved require is_queue(jobs), is_frame(frame, jobs), are_previous(previous, jobs)
  proved require states is not none, is_last_with(layer.states, placed, layer.states.size, states)
  proved require are_sound(layer.states, jobs, frame.place, frame.first, cost)
  proved require are_sound(@states, jobs, frame.place + 1, frame.first + frame.closing, cost)
  proved require are_in_trail(layer.states, trail), are_in_trail(@states, trail)
  claim never panics
  claim terminates
  claim are_sound(@states, jobs, frame.place + 1, frame.first + frame.closing, cost)
  claim are_in_trail(layer.states, trail) and are_in_trail(@states, trail)
  claim grew_from(@states, old @states) and table.is_for(cost)
  claim is_extended(@states, layer.states, placed, jobs, frame, cost)

  var choices = choices_after(placed, frame.ready, frame.due)
  spec all = choices
  proof lists_choices(all, placed, jobs, frame)
  while choices != 0 {
    invariant every bit in 0..64 {
      if has_bit(choices, bit) { has_bit(all, bit) }
    }

    invariant every index in 0..jobs.size {
      if can_follow(placed, index, jobs, frame) and not has_bit(choices, index - frame.first) {
        any state in @states {
          follows(state, layer.states, placed, index, jobs, frame, cost)
        }
      }
    }

    decreases choices

    proof takes_lowest(choices)
    bit = choices.trailing_zeros()
    choices &= choices - 1
    job = jobs[frame.first + bit]
    spec sample = layer.states[states else 0]
    proof previous_decides(sample, job.index, jobs, previous, frame, cost)
    if previous[job.index] is some(before) and before >= frame.first {
      if ((placed >> (before - frame.first)) & 1) == 0 { continue }
    }

    prove can_follow(placed, job.index, jobs, frame)

    // A set and its last kind say which job came last, so no state is reached twice.
    var state = layer.best_before(states, job.kind, edit table, cost)
    spec from = layer.states[state.source]
    state.distance += (frame.place - job.index).abs()
    state.step = trail.add(state.step, frame.place, job.index)
    state.order = proof_only(state.order + [job.index])
    proof places_bit(placed, bit, frame.closing)
    @add((placed | (u64(1) << bit)) >> frame.closing, state)
    proof stays_sound(from, @states[@states.size - 1], job.index, jobs, frame, cost)
    prove follows(@states[@states.size - 1], layer.states, placed, job.index, jobs, frame, cost)
  }
}

inline fn Layer.add(edit self, placed: u64, state: State) {
  claim @states.size == old @states.size + 1 and grew_from(@states, old @states)
  claim identical(@states[@states.size - 1], State {
    ..state,
    sibling: @states[@states.size - 1].sibling,
    placed: proof_only(placed),
  })

  sibling = replace(edit @sets.get_or_insert(placed, none), @states.size)
  make_room(edit @states)
  @states.push(State { ..state, sibling, placed: proof_only(placed) })
}

fn Layer.clear(edit self) {
  @sets.clear()
  @states.clear()
}

// Has the trail forget every order that isn't one of these states'.
fn Layer.prune(edit self, edit trail: Trail) {
  proved require are_in_trail(@states, trail)
  claim never panics
  claim terminates
  claim are_in_trail(@states, trail) and differ_in_steps(@states, old @states)

  steps = trail.prune(@states.map(state => state.step))
  for at, step in steps { @states[at].step = step }
}

// Returns the best of one set's states to switch to `kind` from, with that switch paid for.
fn Layer.best_before(
  self,
  states: Int?,
  kind: Int,
  edit table: CostTable,
  cost: pure fn(Int, Int) -> Cost,
) -> State {
  spec placed = @states[states else 0].placed

  proved require states is some(last) and 0 <= last < @states.size
  proved require is_last_with(@states, placed, @states.size, states)
  proved require every state in @states { 0 <= state.cost <= 1 << 120 }
  proved require table.is_for(cost)
  claim never panics
  claim terminates
  claim table.is_for(cost)
  claim result.kind == kind and has_source(result, @states, placed, cost)
  claim every state in @states {
    if state.placed == placed {
      (result.cost, result.distance)
        <= (state.cost + cost_after(state.kind, kind, cost), state.distance)
    }
  }

  var best = states else panic("every set has a state")
  var best_score = (i128.max_value(), 0), rest = states
  while rest is some(at) {
    invariant if rest is some(next) { 0 <= next < @states.size and @states[next].placed == placed }
    invariant if rest == states {
      best_score.0 == i128.max_value()
    } else {
      best_score
        == (@states[best].cost + cost_after(@states[best].kind, kind, cost), @states[best].distance)
    }

    invariant every done, state in @states {
      if state.placed == placed and done > (rest else -1) {
        best_score <= (state.cost + cost_after(state.kind, kind, cost), state.distance)
      }
    }

    decreases (rest else -1) + 1

    state = @states[at]
    rest = state.sibling
    total = state.cost
      + if state.kind is some(last) { table.get_or_store(last, kind, cost) } else { 0 }

    // Which state is best is hard to predict, so this is written to need no branch.
    is_better = (total < best_score.0) | ((total == best_score.0) & (state.distance < best_score.1))
    best = if is_better { at } else { best }
    best_score = if is_better { (total, state.distance) } else { best_score }
  }

  State { ..@states[best], cost: best_score.0, kind, source: proof_only(best) }
}
