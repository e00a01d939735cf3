test "pruning keeps the wanted orders and nothing else" (parents: List<u8?>, picks: List<u8>) {
  var trail = Trail.new(), all: List<Int?> = [none]
  for index, parent in parents {
    all.push(trail.add(if parent is some(n) { all[Int(n) % all.size] } else { all[index] }, index))
  }

  ends = picks.map(pick => all[Int(pick) % all.size])
  orders = ends.map(end => trail.order_up_to(end))
  new_ends = trail.prune(ends)
  expect new_ends.map(end => trail.order_up_to(end)) == orders
  expect trail.steps.size == Set.of(orders.flatten()).size
}
