// Holds many partial orders at once, as a tree in which they share their beginnings. An order is
// known by the number of its last step, and the empty one by none.

type Step { before: Int?, index: Int }

pub type Trail { steps: List<Step> }

pub fn Trail.new() -> Trail { Trail { steps: [] } }

// Returns the order that is `before` followed by `index`.
pub fn Trail.add(edit self, before: Int?, index: Int) -> Int {
  @steps.push(Step { before, index })
  @steps.size - 1
}

pub fn Trail.order_up_to(self, last: Int?) -> List<Int> {
  var order = List<Int>(), rest = last
  while rest is some(at) {
    order.push(@steps[at].index)
    rest = @steps[at].before
  }

  order.reverse()
  order
}
