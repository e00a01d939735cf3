// Remembers what the switches cost, since the caller's function may be slow, and the searches ask
// about the same ones again and again. Kinds are known by their numbers.
//
// A closure can't be stored, so every search takes a `table` and a `cost`. `cost` always asks the
// caller, so a search never calls it, and only hands it to the table's methods.

import ./jobs { cost_after, has_cost }
import ./rules { Cost }

// A table for this many kinds takes 32 MB.
const max_tabled_kinds = 2_048

// A short queue with narrow limits has few switches to choose from, and even an empty table would
// slow it down. So it isn't opened until there has been one question for this many of its cells.
const cells_per_question = 4

// A table for up to this many kinds stays in the processor's cache.
const max_cached_kinds = 256

type Side = Int where 0 <= it <= max_tabled_kinds

// The table is a square, with a row for each kind to switch from. Its `side` is 0 until it's
// opened. A cell has 1 more than the cost, or 0 if that isn't known, since zeroed memory takes no
// time until it's used.
pub type CostTable { kind_count: Size, side: Side, cells: List<u64>, questions_before_open: Size }
  claim @cells.size == @side * @side
  claim every cell in @cells { cell - 1 <= Int.max_value() }

// Whatever is in the table came from this function.
pub spec fn CostTable.is_for(self, cost: pure fn(Int, Int) -> Cost) -> Bool {
  opaque

  every from in 0..@side {
    every to in 0..@side {
      cell = @cells[from * @side + to]
      cell == 0 or (has_cost(from, to, cost) and cell - 1 == cost_after(from, to, cost))
    }
  }
}

pub fn CostTable.new(kind_count: Size) -> CostTable {
  cells = min(kind_count, max_tabled_kinds).pow(2)
  CostTable { kind_count, side: 0, cells: [], questions_before_open: cells / cells_per_question }
}

// If the cost isn't in the table, this asks for it, and stores it if the table is open.
pub inline fn CostTable.get_or_store(
  edit self,
  from: Int,
  to: Int,
  cost: pure fn(Int, Int) -> Cost,
) -> Cost {
  claim if (old self).is_for(cost) {
    @is_for(cost) and has_cost(from, to, cost) and result == cost_after(from, to, cost)
  }

  if @kind_count > max_tabled_kinds { return cost(from, to) }
  @get(from, to) else @ask_and_store(from, to, cost)
}

// This stores nothing, so `fill` the table first.
pub inline fn CostTable.get_or_ask(
  self,
  from: Int,
  to: Int,
  cost: pure fn(Int, Int) -> Cost,
) -> Cost {
  // This only saves time, when there are too many kinds for a table.
  if @side == 0 { return cost(from, to) }
  @get(from, to) else cost(from, to)
}

// Asks about every switch that isn't in the table yet, unless there are too many kinds for one.
pub fn CostTable.fill(edit self, cost: pure fn(Int, Int) -> Cost) {
  claim if (old self).is_for(cost) { @is_for(cost) }

  @open()
  for from in 0..@side {
    for to in 0..@side { _ = @get_or_store(from, to, cost) }
  }
}

// A search that's about to ask about many switches should `prefetch` them if this is true, or it
// will spend most of its time waiting for the table.
pub fn CostTable.is_large(self) -> Bool { @side > max_cached_kinds }

// Starts to load the switches between two kinds, each way.
pub inline fn CostTable.prefetch(self, first: Int, second: Int) {
  if @cell_of(first, second) is some(cell) { @cells.prefetch(cell) }
  if @cell_of(second, first) is some(cell) { @cells.prefetch(cell) }
}

inline fn CostTable.get(self, from: Int, to: Int) -> Cost? {
  cell = @cells[try @cell_of(from, to)]
  if cell == 0 { none } else { Cost(cell - 1) }
}

fn CostTable.ask_and_store(edit self, from: Int, to: Int, cost: pure fn(Int, Int) -> Cost) -> Cost {
  claim if (old self).is_for(cost) {
    @is_for(cost) and has_cost(from, to, cost) and result == cost_after(from, to, cost)
  }

  answer = cost(from, to)
  if @questions_before_open > 0 { @questions_before_open -= 1 } else { @open() }
  if @cell_of(from, to) is some(cell) { @cells[cell] = u64(answer) + 1 }
  answer
}

fn CostTable.open(edit self) {
  if @side == 0 and @kind_count <= max_tabled_kinds {
    @side = @kind_count
    @cells = List.filled(@side * @side, 0)
  }
}

inline fn CostTable.cell_of(self, from: Int, to: Int) -> Int? {
  if not (0 <= from < @side and 0 <= to < @side) { return none }
  from * @side + to
}

// The searches' proofs need a cost for any two numbers, so one that's no kind's is free. That can't
// hide a wrong cost, since `plan`'s claims are about the caller's own kinds and function.
pub inline fn by_number<Kind>(
  kinds: [Kind],
  from: Int,
  to: Int,
  switch_cost: pure fn(Kind, Kind) -> Cost,
) -> Cost {
  if from == to or not (0 <= from < kinds.size and 0 <= to < kinds.size) { return 0 }
  switch_cost(kinds[from], kinds[to])
}
