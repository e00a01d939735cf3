// Adds `size` places to an earlier order, or else to the latest. A few of these fill several steps.
data Branch { parent: u8?, shifts: [Shift; 3], size: Int } where 1 <= size <= 40

// An order's number in the trail, its indexes, and a name for each call of `add` that built it.
data Known { last: Int?, order: List<Int>, adds: List<Int> }

test "pruning keeps the wanted orders and nothing else" (branches: List<Branch>, picks: List<u16>) {
  var trail = Trail.new(), all: List<Known> = [Known { last: none, order: [], adds: [] }]
  for branch in branches {
    var known = copy all[if branch.parent is some(n) { Int(n) % all.size } else { all.size - 1 }]
    for at in 0..branch.size {
      index = known.order.size + branch.shifts[at % 3]
      known.last = trail.add(known.last, known.order.size, index)
      known.order.push(index)
      known.adds.push(all.size)
      all.push(known)
    }
  }

  wanted = picks.map(pick => all[Int(pick) % all.size])
  orders = wanted.map(known => known.order)
  expect wanted.map(known => trail.order_up_to(known.last)) == orders
  new_ends = trail.prune(wanted.map(known => known.last))
  expect new_ends.map(end => trail.order_up_to(end)) == orders

  // Only an order's last step may have room to spare.
  needed = wanted.flat_map(known => known.adds.chunks(max_shifts).map(adds => adds[adds.size - 1]))
  expect trail.steps.size == Set.of(needed).size
}
