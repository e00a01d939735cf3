// Remembers what the switches cost, since the caller's function may be slow, and the searches ask
// about the same ones again and again. Kinds are known by their numbers.

import ./jobs { cost_after, has_cost }
import ./rules { Cost }

// A table for this many kinds takes 32 MB.
const max_tabled_kinds = 2_048

// A short queue with narrow limits has few switches to choose from, and even an empty table would
// slow it down. So there's none until there has been one question for this many of its cells.
const cells_per_question = 4

// A table for up to this many kinds stays in the processor's cache.
const max_cached_kinds = 256

// Once there's a `table`, it has a row for each kind to switch from. A cell has 1 more than the
// cost, or 0 if that isn't known, since zeroed memory takes no time until it's used.
pub type Costs { kind_count: Size, table: List<u64>, questions_before_table: Size }
  claim @table.size == 0
    or (@kind_count <= max_tabled_kinds and @table.size == @kind_count * @kind_count)
  claim every cell in @table { cell - 1 <= Int.max_value() }

// Whatever is in the table came from this function.
pub spec fn Costs.is_for(self, cost: pure fn(Int, Int) -> Cost) -> Bool {
  opaque

  @table.size == 0 or every from in 0..@kind_count {
    every to in 0..@kind_count {
      cell = @table[from * @kind_count + to]
      cell == 0 or (has_cost(from, to, cost) and cell - 1 == cost_after(from, to, cost))
    }
  }
}

pub fn Costs.new(kind_count: Size) -> Costs {
  cells = min(kind_count, max_tabled_kinds).pow(2)
  Costs { kind_count, table: [], questions_before_table: cells / cells_per_question }
}

pub inline fn Costs.between(
  edit self,
  from: Int,
  to: Int,
  cost: pure fn(Int, Int) -> Cost,
) -> Cost {
  claim if (old self).is_for(cost) {
    @is_for(cost) and has_cost(from, to, cost) and result == cost_after(from, to, cost)
  }

  if @kind_count > max_tabled_kinds { return cost(from, to) }
  @known(from, to) else @ask(from, to, cost)
}

// This is for code that can't change the table, so `fill` it first.
pub inline fn Costs.look_up(self, from: Int, to: Int, cost: pure fn(Int, Int) -> Cost) -> Cost {
  @known(from, to) else cost(from, to)
}

// Asks about every switch that isn't in the table yet, unless there are too many kinds for one.
pub fn Costs.fill(edit self, cost: pure fn(Int, Int) -> Cost) {
  claim if (old self).is_for(cost) { @is_for(cost) }

  @open_table()
  if @table.is_empty() { return }
  for from in 0..@kind_count {
    for to in 0..@kind_count { _ = @between(from, to, cost) }
  }
}

// A search that's about to ask about many switches should `prefetch` them if this is true, or it
// will spend most of its time waiting for the table.
pub fn Costs.is_large(self) -> Bool { @table.size > max_cached_kinds * max_cached_kinds }

// Starts to load the switches between two kinds, each way.
pub inline fn Costs.prefetch(self, first: Int, second: Int) {
  if @cell_of(first, second) is some(cell) { @table.prefetch(cell) }
  if @cell_of(second, first) is some(cell) { @table.prefetch(cell) }
}

inline fn Costs.known(self, from: Int, to: Int) -> Cost? {
  cell = @table[try @cell_of(from, to)]
  if cell == 0 { none } else { Cost(cell - 1) }
}

fn Costs.ask(edit self, from: Int, to: Int, cost: pure fn(Int, Int) -> Cost) -> Cost {
  claim if (old self).is_for(cost) {
    @is_for(cost) and has_cost(from, to, cost) and result == cost_after(from, to, cost)
  }

  answer = cost(from, to)
  if @questions_before_table > 0 { @questions_before_table -= 1 } else { @open_table() }
  if @cell_of(from, to) is some(cell) { @table[cell] = u64(answer) + 1 }
  answer
}

fn Costs.open_table(edit self) {
  if @table.is_empty() and @kind_count <= max_tabled_kinds {
    @table = List.filled(@kind_count * @kind_count, 0)
  }
}

inline fn Costs.cell_of(self, from: Int, to: Int) -> Int? {
  if @table.is_empty() or not (0 <= from < @kind_count and 0 <= to < @kind_count) { return none }
  from * @kind_count + to
}

// The searches' proofs need a cost for any two numbers, so one that's no kind's is free. That can't
// hide a wrong cost, since `plan`'s claims are about the caller's own kinds and function.
pub inline fn by_number<Kind>(
  kinds: [Kind],
  from: Int,
  to: Int,
  switch_cost: pure fn(Kind, Kind) -> Cost,
) -> Cost {
  if from == to or not (0 <= from < kinds.size and 0 <= to < kinds.size) { return 0 }
  switch_cost(kinds[from], kinds[to])
}
