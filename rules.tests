fn queue(kinds: Str, earlier: Places, later: Places) -> List<Item<u8>> {
  kinds.bytes.map(kind => Item { kind, earlier, later })
}

test "an item may move exactly as far as its limits" {
  expect is_allowed(queue("abc", 2, 1), [2, 0, 1])
  expect not is_allowed(queue("abc", 1, 2), [2, 0, 1])
  expect is_allowed(queue("abc", 1, 2), [1, 2, 0])
  expect not is_allowed(queue("abc", 2, 1), [1, 2, 0])
}

test "an item can't pass one of its own kind" {
  expect is_allowed(queue("aba", 9, 9), [0, 2, 1])
  expect not is_allowed(queue("aba", 9, 9), [2, 1, 0])
}

test "an order that loses, repeats or invents an item isn't allowed" {
  items = queue("ab", 9, 9)
  expect not is_allowed(items, [0]) and not is_allowed(items, [0, 1, 1])
  expect not is_allowed(items, [1, 1])
  expect not is_allowed(items, [0, 2]) and not is_allowed(items, [-1, 0])
}

test "the original order is always allowed" (items: List<Item<u8>>) {
  expect is_allowed(items, List.filled_by(items.size, index => index))
}
