// Holds many partial orders at once, as a tree in which they share their beginnings. An order is
// known by the number of its last step, and the empty one by none.
//
// Orders needn't share much: if a queue repeats a pattern, dozens can differ from start to end. So
// a place is kept in one byte, and a step holds many places.

import ./memory { make_room }

// A Trail with fewer steps than this isn't worth pruning.
const min_steps_to_prune = 10_000

// How many places a step can hold. With their count, that makes 32 bytes.
const max_shifts = 31

// An index less its place in the order.
type Shift = i8

// The last `size` places of an order. `before` has the places before those, and `order` has all.
type Step { before: Int?, shifts: [Shift; max_shifts], size: u8, order: ProofOnly<List<Int>> }

pub type Trail { steps: List<Step>, prune_at: Int }
  claim every at in 0..@steps.size { is_linked(@steps, at) }

// A step adds its indexes to the order of an earlier step.
spec fn is_linked(steps: [Step], at: Int) -> Bool {
  steps.get(at) is some(step) and match step.before {
    none => adds_to([], step)
    some(before) => 0 <= before < at and adds_to(steps[before].order, step)
  }
}

spec fn adds_to(start: [Int], step: Step) -> Bool {
  step.size <= max_shifts
    and step.order.size == start.size + step.size
    and step.order[..start.size] == start
    and every at in 0..step.size {
      step.order[start.size + at] == start.size + at + step.shifts[at]
    }
}

// The order that has this number, if there is one.
pub spec fn Trail.order_of(self, last: Int?) -> List<Int>? {
  at = last else return some([])
  step = try @steps.get(at)
  some(step.order)
}

pub fn Trail.new() -> Trail { Trail { steps: [], prune_at: min_steps_to_prune } }

// Returns the order that is `before`, which fills the places up to `place`, followed by `index`.
internal fn Trail.add(edit self, before: Int?, place: Int, index: Int) -> Int {
  proved require @order_of(before)?.size == place, Shift.of(index - place) is not none
  claim never panics
  claim (old self).order_of(before) is some(order) and @order_of(result) == some(order + [index])
  claim every last: Int? {
    if (old self).order_of(last) is some(order) { @order_of(last) == some(order) }
  }

  // A step that has room is copied and not linked to, so pruning can drop it.
  spec order = @order_of(before) else []
  make_room(edit @steps)
  @steps.push(
    if before is some(at) and @steps[at].size < max_shifts {
      @steps[at]
    } else {
      Step { before, shifts: [0; max_shifts], size: 0, order: proof_only(order) }
    }
  )

  edit step = @steps[@steps.size - 1]
  step.shifts[step.size] = Shift(index - place)
  step.size += 1
  step.order = proof_only(order + [index])
  @steps.size - 1
}

internal fn Trail.order_up_to(self, last: Int?) -> List<Int> {
  proved require @order_of(last) is not none
  claim never panics
  claim terminates
  claim @order_of(last) == some(result)

  spec order = @order_of(last) else []
  var from_end = List<Shift>(), rest = last
  while rest is some(at) {
    invariant @order_of(rest) is some(start)
      and start.size + from_end.size == order.size
      and order[..start.size] == start
    invariant every back, shift in from_end {
      order[order.size - 1 - back] == order.size - 1 - back + shift
    }

    decreases (rest else -1) + 1

    step = @steps[at]
    from_end.append(step.shifts[..step.size].reversed())
    rest = step.before
  }

  List.filled_by(from_end.size, place => place + from_end[from_end.size - 1 - place])
}

pub fn Trail.step_count(self) -> Size { @steps.size }

// Pruning only when this is true takes constant time for each step that was added.
pub fn Trail.is_overgrown(self) -> Bool { @steps.size >= @prune_at }

// Forgets all but the orders that end at `ends`, and returns their new numbers.
internal fn Trail.prune(edit self, ends: [Int?]) -> List<Int?> {
  proved require every end in ends { @order_of(end) is not none }
  claim never panics
  claim terminates
  claim result.size == ends.size
  claim every at, end in ends { @order_of(result[at]) == (old self).order_of(end) }

  is_wanted = @steps_of(ends)
  spec all = @steps
  var new_number = List.filled(@steps.size, 0), kept = 0
  for at in 0..@steps.size {
    invariant 0 <= kept <= at and @steps.size == all.size
    invariant every later in at..all.size { identical(@steps[later], all[later]) }
    invariant every done in 0..kept { is_linked(@steps, done) }
    invariant every done in 0..at {
      if is_wanted[done] {
        0 <= new_number[done] < kept and @steps[new_number[done]].order == all[done].order
      }
    }

    if not is_wanted[at] { continue }
    step = @steps[at]
    prove is_linked(all, at)
    @steps[kept] = Step { ..step, before: step.before.map(before => new_number[before]) }
    new_number[at] = kept
    kept += 1
  }

  @steps.truncate(kept)
  @prune_at = max(2 * kept, min_steps_to_prune)
  ends.map(end => end.map(at => new_number[at]))
}

// Says of each step whether it's in one of the orders that end at `ends`.
fn Trail.steps_of(self, ends: [Int?]) -> List<Bool> {
  proved require every end in ends { @order_of(end) is not none }
  claim never panics
  claim terminates
  claim result.size == @steps.size
  claim every end in ends {
    if end is some(at) { result[at] }
  }

  claim every at, step in @steps {
    if result[at] and step.before is some(before) { result[before] }
  }

  var is_wanted = List.filled(@steps.size, false)
  for end in ends {
    if end is some(at) { is_wanted[at] = true }
  }

  // One pass over the steps is kinder to the cache than following each order back.
  for at, step in reverse @steps {
    invariant every end in ends {
      if end is some(last) { is_wanted[last] }
    }

    invariant every done in at..@steps.size {
      if is_wanted[done] and @steps[done].before is some(before) { is_wanted[before] }
    }

    if is_wanted[at] and step.before is some(before) { is_wanted[before] = true }
  }

  is_wanted
}
