// Holds many partial orders at once, as a tree in which they share their beginnings. An order is
// known by the number of its last step, and the empty one by none.

// A Trail with fewer steps than this isn't worth pruning.
const min_steps_to_prune = 10_000

// A step's `before` is always an earlier step.
type Step { before: Int?, index: Int }

pub type Trail { steps: List<Step>, prune_at: Int }

pub fn Trail.new() -> Trail { Trail { steps: [], prune_at: min_steps_to_prune } }

// Returns the order that is `before` followed by `index`.
pub fn Trail.add(edit self, before: Int?, index: Int) -> Int {
  @steps.push(Step { before, index })
  @steps.size - 1
}

pub fn Trail.order_up_to(self, last: Int?) -> List<Int> {
  var order = List<Int>(), rest = last
  while rest is some(at) {
    order.push(@steps[at].index)
    rest = @steps[at].before
  }

  order.reverse()
  order
}

// Pruning only when this is true takes constant time for each step that was added.
pub fn Trail.is_overgrown(self) -> Bool { @steps.size >= @prune_at }

// Forgets all but the orders that end at `ends`, and returns their new numbers. The orders that a
// search still wants usually differ only near their ends, so little more than one order is left.
pub fn Trail.prune(edit self, ends: [Int?]) -> List<Int?> {
  var is_wanted = List.filled(@steps.size, false)
  for end in ends {
    var rest = end
    while rest is some(at) and not is_wanted[at] {
      is_wanted[at] = true
      rest = @steps[at].before
    }
  }

  var new_number = List.filled(@steps.size, 0), kept = 0
  for at in 0..@steps.size {
    if not is_wanted[at] { continue }
    step = @steps[at]
    @steps[kept] = Step { ..step, before: step.before.map(before => new_number[before]) }
    new_number[at] = kept
    kept += 1
  }

  @steps.truncate(kept)
  @prune_at = max(2 * kept, min_steps_to_prune)
  ends.map(end => end.map(at => new_number[at]))
}
