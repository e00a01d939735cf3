// Each pair has a cost of its own, and the largest and the smallest are among them.
fn cost(from: Int, to: Int) -> Cost {
  if from == 1 { Int.max_value() - to } else { 10 * from + to }
}

type Kind = Int where 0 <= it < 5

test "a cost is the same however it's asked for, with a table or without" (
  questions: List<(Kind, Kind)>,
  is_tabled: Bool,
) {
  var table = CostTable.new(if is_tabled { 5 } else { max_tabled_kinds + 1 })
  for (from, to) in questions {
    expect table.get_or_ask(from, to, cost) == cost(from, to)
    expect table.get_or_store(from, to, cost) == cost(from, to)
  }

  table.fill(cost)
  expect questions.all(((from, to)) => table.get_or_ask(from, to, cost) == cost(from, to))
}

fn never_asked(_from: Int, _to: Int) -> Cost { panic("this was asked about before") }

test "once there have been many questions, none is asked twice" {
  var table = CostTable.new(4)
  for _ in 0..4 { _ = table.get_or_store(2, 3, cost) }
  expect table.cells.is_empty()

  expect table.get_or_store(0, 0, cost) == 0 and table.get_or_store(0, 0, never_asked) == 0
  table.fill(cost)
  table.fill(never_asked)
  expect table.get_or_ask(3, 2, never_asked) == 32
}
