// Why the exact search finds a best order.
//
// At each place, two things hold. Every state is sound: it stands for a real partial order, with
// that order's cost. And every order that fits is beaten: some state has placed the same jobs, ends
// with the same kind and has done at least as well so far.

part of exact

// `last` is the last state before `end` that has this set, or none if there's no such state.
spec fn is_last_with(states: [State], set: u64, end: Int, last: Int?) -> Bool {
  0 <= end <= states.size
    and (if last is some(at) { 0 <= at < end and states[at].placed == set })
    and every other in 0..end {
      if states[other].placed == set { last is some(at) and other <= at }
    }
}

spec fn is_first_open(jobs: [Job], place: Int, first: Int) -> Bool {
  0 <= first <= jobs.size
    and (every index in 0..first { jobs[index].latest < place })
    and (first == jobs.size or jobs[first].latest >= place)
}

spec fn is_frame(frame: Frame, jobs: [Job]) -> Bool {
  Frame { place, first, closing, ready, due } = frame
  0 <= first <= place < jobs.size
    and place - first < max_span
    and 0 <= closing <= max_span
    and first + closing <= jobs.size
    and (every index in 0..first { jobs[index].latest < place })
    and (every index in first..first + closing { jobs[index].latest <= place })
    and (every index, job in jobs {
      if job.earliest <= place { index - first < max_span }
    })
    and every bit in 0..64 {
      has_bit(ready, bit) == (first + bit < jobs.size and jobs[first + bit].earliest <= place)
        and has_bit(due, bit) == (first + bit < jobs.size and jobs[first + bit].latest == place)
    }
}

spec fn are_previous(previous: [Int?], jobs: [Job]) -> Bool {
  previous.size == jobs.size
    and every index, job in jobs { is_last_of_kind(jobs, job.kind, index, previous[index]) }
}

spec fn is_placed(set: u64, first: Int, index: Int) -> Bool {
  index < first or has_bit(set, index - first)
}

spec fn is_set_of(set: u64, first: Int, order: [Int], count: Int) -> Bool {
  every index in 0..count { order.has(index) == is_placed(set, first, index) }
}

// A set has every job whose last place is past, and has no job without the earlier ones of its
// kind.
spec fn is_up_to_date(set: u64, first: Int, jobs: [Job], place: Int) -> Bool {
  (every index, job in jobs {
    if job.latest < place { is_placed(set, first, index) }
  })
    and every index in 0..jobs.size {
      every before in 0..index {
        if jobs[before].kind == jobs[index].kind and is_placed(set, first, index) {
          is_placed(set, first, before)
        }
      }
    }
}

spec fn is_sound(
  state: State,
  jobs: [Job],
  place: Int,
  first: Int,
  cost: pure fn(Int, Int) -> Cost,
) -> Bool {
  opaque

  claim if result {
    state.order.size == place
      and 0 <= state.cost <= place * Int.max_value()
      and 0 <= state.distance <= place * max_span
  }

  state.order.size == place
    and fits_so_far(jobs, state.order)
    and is_set_of(state.placed, first, state.order, jobs.size)
    and is_up_to_date(state.placed, first, jobs, place)
    and state.kind == last_kind(jobs, state.order)
    and state.cost == order_cost(jobs, state.order, cost)
    and state.distance == movement(state.order)
    and state.distance <= place * max_span
}

spec fn are_sound(
  states: [State],
  jobs: [Job],
  place: Int,
  first: Int,
  cost: pure fn(Int, Int) -> Cost,
) -> Bool {
  every state in states { is_sound(state, jobs, place, first, cost) }
}

spec fn are_in_trail(states: [State], trail: Trail) -> Bool {
  every state in states { trail.order_of(state.step) == some(state.order) }
}

spec fn beats(
  state: State,
  start: [Int],
  jobs: [Job],
  first: Int,
  cost: pure fn(Int, Int) -> Cost,
) -> Bool {
  opaque

  is_set_of(state.placed, first, start, jobs.size)
    and state.kind == last_kind(jobs, start)
    and (state.cost, state.distance) <= (order_cost(jobs, start, cost), movement(start))
}

spec fn beat_all(
  states: [State],
  jobs: [Job],
  place: Int,
  first: Int,
  cost: pure fn(Int, Int) -> Cost,
) -> Bool {
  opaque

  0 <= place <= jobs.size and every order: List<Int> {
    if fits(jobs, order) {
      any state in states { beats(state, order[..place], jobs, first, cost) }
    }
  }
}

// The job is ready and waiting, and no other is due.
spec fn is_choice(set: u64, index: Int, jobs: [Job], frame: Frame) -> Bool {
  0 <= index < jobs.size
    and jobs[index].earliest <= frame.place
    and not is_placed(set, frame.first, index)
    and every other, job in jobs {
      other == index or job.latest != frame.place or is_placed(set, frame.first, other)
    }
}

spec fn can_follow(set: u64, index: Int, jobs: [Job], frame: Frame) -> Bool {
  is_choice(set, index, jobs, frame) and every before in 0..index {
    if jobs[before].kind == jobs[index].kind { is_placed(set, frame.first, before) }
  }
}

// `state` adds this job to a set, and is as good as adding it to any of that set's states.
spec fn follows(
  state: State,
  layer: [State],
  set: u64,
  index: Int,
  jobs: [Job],
  frame: Frame,
  cost: pure fn(Int, Int) -> Cost,
) -> Bool {
  opaque

  0 <= index < jobs.size
    and state.kind == jobs[index].kind
    and adds_job(state.placed, set, index, jobs.size, frame)
    and every from in layer {
      if from.placed == set {
        (state.cost, state.distance)
          <= (
            from.cost + cost_after(from.kind, state.kind, cost),
            from.distance + (frame.place - index).abs(),
          )
      }
    }
}

spec fn adds_job(after: u64, before: u64, index: Int, count: Int, frame: Frame) -> Bool {
  every other in 0..count {
    is_placed(after, frame.first + frame.closing, other)
      == (other == index or is_placed(before, frame.first, other))
  }
}

spec fn is_extended(
  next: [State],
  layer: [State],
  set: u64,
  jobs: [Job],
  frame: Frame,
  cost: pure fn(Int, Int) -> Cost,
) -> Bool {
  opaque

  every index in 0..jobs.size {
    if can_follow(set, index, jobs, frame) {
      any state in next { follows(state, layer, set, index, jobs, frame, cost) }
    }
  }
}

spec fn grew_from(states: [State], before: [State]) -> Bool {
  before.size <= states.size and every at, state in before { identical(states[at], state) }
}

spec fn differ_in_steps(a: [State], b: [State]) -> Bool {
  a.size == b.size
    and every at, state in a { identical(state, State { ..b[at], step: state.step }) }
}

// `paid` is one of this set's states, once it has switched to another kind.
spec fn has_source(
  paid: State,
  states: [State],
  set: u64,
  cost: pure fn(Int, Int) -> Cost,
) -> Bool {
  states.get(paid.source) is some(state)
    and state.placed == set
    and paid.order == state.order
    and paid.step == state.step
    and paid.distance == state.distance
    and paid.cost == state.cost + cost_after(state.kind, paid.kind, cost)
}

proof fn takes_lowest(set: u64) {
  require set != 0
  claim 0 <= set.trailing_zeros() < 64 and has_bit(set, set.trailing_zeros())
  claim (set & (set - 1)) < set
  claim every bit in 0..64 {
    has_bit(set & (set - 1), bit) == (has_bit(set, bit) and bit != set.trailing_zeros())
  }
}

proof fn places_bit(set: u64, bit: Int, closing: Int) {
  require 0 <= bit < 64, 0 <= closing < 64
  claim every other in 0..64 {
    has_bit((set | (u64(1) <<% bit)) >> closing, other)
      == (other + closing == bit or has_bit(set, other + closing))
  }
}

proof fn lists_choices(choices: u64, set: u64, jobs: [Job], frame: Frame) {
  require is_queue(jobs),
    is_frame(frame, jobs),
    choices == choices_after(set, frame.ready, frame.due)
  claim every bit in 0..64 {
    has_bit(choices, bit) == is_choice(set, frame.first + bit, jobs, frame)
  }

  claim every index in 0..jobs.size {
    if is_choice(set, index, jobs, frame) { has_bit(choices, index - frame.first) }
  }
}

// In a sound state's set, it's enough to look at the job just before, of those of one kind.
proof fn previous_decides(
  state: State,
  index: Int,
  jobs: [Job],
  previous: [Int?],
  frame: Frame,
  cost: pure fn(Int, Int) -> Cost,
) {
  require is_sound(state, jobs, frame.place, frame.first, cost), are_previous(previous, jobs)
  require is_choice(state.placed, index, jobs, frame)
  claim can_follow(state.placed, index, jobs, frame)
    == (if previous[index] is some(before) { is_placed(state.placed, frame.first, before) })
}

proof fn stays_sound(
  from: State,
  to: State,
  index: Int,
  jobs: [Job],
  frame: Frame,
  cost: pure fn(Int, Int) -> Cost,
) {
  require is_queue(jobs),
    is_frame(frame, jobs),
    is_sound(from, jobs, frame.place, frame.first, cost)
  require can_follow(from.placed, index, jobs, frame)
  require every bit in 0..64 {
    has_bit(to.placed, bit)
      == (bit + frame.closing == index - frame.first or has_bit(from.placed, bit + frame.closing))
  }

  require to.order == from.order + [index], to.kind == jobs[index].kind
  require to.cost == from.cost + cost_after(from.kind, to.kind, cost)
  require to.distance == from.distance + (frame.place - index).abs()
  claim adds_job(to.placed, from.placed, index, jobs.size, frame)
  claim is_sound(to, jobs, frame.place + 1, frame.first + frame.closing, cost)

  prove every other in from.order { is_placed(from.placed, frame.first, other) }
}

proof fn stays_extended(
  before: [State],
  next: [State],
  layer: [State],
  set: u64,
  jobs: [Job],
  frame: Frame,
  cost: pure fn(Int, Int) -> Cost,
) {
  require grew_from(next, before)
  claim if is_extended(before, layer, set, jobs, frame, cost) {
    is_extended(next, layer, set, jobs, frame, cost)
  }
}

proof fn starts_well(states: [State], jobs: [Job], cost: pure fn(Int, Int) -> Cost) {
  require is_queue(jobs), states.size == 1
  require states[0].placed == 0, states[0].order.size == 0, states[0].kind is none
  require states[0].cost == 0, states[0].distance == 0
  claim are_sound(states, jobs, 0, 0, cost) and beat_all(states, jobs, 0, 0, cost)
}

// An order that fits only ever takes a job that the search would try.
proof fn tries_next(order: [Int], set: u64, jobs: [Job], frame: Frame) {
  require fits(jobs, order), 0 <= frame.place < jobs.size
  require is_set_of(set, frame.first, order[..frame.place], jobs.size)
  claim can_follow(set, order[frame.place], jobs, frame)

  has_every_job(jobs, order)
}

proof fn still_beats(
  from: State,
  to: State,
  layer: [State],
  order: [Int],
  jobs: [Job],
  frame: Frame,
  cost: pure fn(Int, Int) -> Cost,
) {
  require fits(jobs, order),
    0 <= frame.place < jobs.size,
    any state in layer { identical(state, from) }
  require beats(from, order[..frame.place], jobs, frame.first, cost)
  require follows(to, layer, from.placed, order[frame.place], jobs, frame, cost)
  claim beats(to, order[..frame.place + 1], jobs, frame.first + frame.closing, cost)
}

proof fn still_beat_one(
  layer: [State],
  next: [State],
  order: [Int],
  jobs: [Job],
  frame: Frame,
  cost: pure fn(Int, Int) -> Cost,
) {
  require fits(jobs, order), 0 <= frame.place < jobs.size
  require any state in layer { beats(state, order[..frame.place], jobs, frame.first, cost) }
  require every state in layer { is_extended(next, layer, state.placed, jobs, frame, cost) }
  claim any state in next {
    beats(state, order[..frame.place + 1], jobs, frame.first + frame.closing, cost)
  }

  if layer.first_where(state => beats(state, order[..frame.place], jobs, frame.first, cost))
      is some(from) {
    tries_next(order, from.placed, jobs, frame)
    prove any state in next {
      follows(state, layer, from.placed, order[frame.place], jobs, frame, cost)
    }

    if next.first_where(
      state => follows(state, layer, from.placed, order[frame.place], jobs, frame, cost)
    ) is some(to) {
      still_beats(from, to, layer, order, jobs, frame, cost)
    }
  }
}

proof fn still_beat_all(
  layer: [State],
  next: [State],
  jobs: [Job],
  frame: Frame,
  cost: pure fn(Int, Int) -> Cost,
) {
  require 0 <= frame.place < jobs.size, beat_all(layer, jobs, frame.place, frame.first, cost)
  require every state in layer { is_extended(next, layer, state.placed, jobs, frame, cost) }
  claim beat_all(next, jobs, frame.place + 1, frame.first + frame.closing, cost)

  prove every order: List<Int> {
    if fits(jobs, order) {
      any state in next {
        beats(state, order[..frame.place + 1], jobs, frame.first + frame.closing, cost)
      }
    }
  } by {
    still_beat_one(layer, next, order, jobs, frame, cost)
  }
}

proof fn ignore_steps(
  before: [State],
  after: [State],
  jobs: [Job],
  place: Int,
  first: Int,
  cost: pure fn(Int, Int) -> Cost,
) {
  require differ_in_steps(after, before)
  require are_sound(before, jobs, place, first, cost), beat_all(before, jobs, place, first, cost)
  claim are_sound(after, jobs, place, first, cost) and beat_all(after, jobs, place, first, cost)
}

proof fn ends_well(states: [State], jobs: [Job], first: Int, cost: pure fn(Int, Int) -> Cost) {
  require is_queue(jobs), jobs.size <= 1 << 48
  require are_sound(states, jobs, jobs.size, first, cost),
    beat_all(states, jobs, jobs.size, first, cost)
  claim states.size > 0
  claim every best in states {
    fits(jobs, best.order)
      and if every state in states { (best.cost, best.distance) <= (state.cost, state.distance) } {
        is_best(jobs, best.order, cost)
      }
  }

  prove fits(jobs, jobs.map(job => job.index))
}
