import ./model { Sample, letters }

test "the last item gets to the front exactly if some allowed order has it there" (sample: Sample) {
  items = sample.items() + [Item<Int> { kind: 9, earlier: 8, later: 0 }]
  orders = model.allowed_orders(items).filter(order => order[0] == items.size - 1)
  if last_to_front(items) is some(order) { expect orders.has(order) } else { expect orders == [] }
}

test "the others keep their order if they can all wait" {
  expect last_to_front(letters("abac", 3, 1)) == some([3, 0, 1, 2])
}

test "an item that can't wait keeps its place, and so do those of its kind that it blocks" {
  var items = letters("abbcd", 9, 9)
  items[2].later = 0
  expect last_to_front(items) == some([4, 1, 2, 0, 3])
}
