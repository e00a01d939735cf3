// Says what a switch costs between two kinds that are known by their numbers.

import ./rules { Cost }

// With more kinds than this, a table of every switch would take longer to fill than it saves.
const max_tabled_kinds = 256

// A kind's number is its position in `kinds`. `table` has a row for each kind to switch from.
pub type Costs<Kind> { pub readonly kinds: List<Kind>, table: List<Cost> }
  where kinds.size > max_tabled_kinds or table.size == kinds.size * kinds.size

pub fn Costs.new(take kinds: List<Kind>, switch_cost: pure fn(Kind, Kind) -> Cost) -> Costs<Kind> {
  claim never panics
  claim identical(result.kinds, kinds) and result.is_for(switch_cost)

  if kinds.size > max_tabled_kinds { return Costs { kinds, table: [] } }
  table = List.filled_by(kinds.size * kinds.size, cell => {
    ask(kinds, cell / kinds.size, cell % kinds.size, switch_cost)
  })

  Costs { kinds, table }
}

// The table agrees with this function.
pub spec fn Costs.is_for(self, switch_cost: pure fn(Kind, Kind) -> Cost) -> Bool {
  @kinds.size > max_tabled_kinds or every from in 0..@kinds.size {
    every to in 0..@kinds.size {
      @table[from * @kinds.size + to]
        == if from == to { 0 } else { switch_cost(@kinds[from], @kinds[to]) }
    }
  }
}

// The searches' proofs need a cost for any two numbers, so one that's no kind's is free. That can't
// hide a wrong cost, since `plan`'s claims are about the caller's own kinds and function.
pub inline fn Costs.between(
  self,
  from: Int,
  to: Int,
  switch_cost: pure fn(Kind, Kind) -> Cost,
) -> Cost {
  count = @kinds.size
  if not (0 <= from < count and 0 <= to < count) { return 0 }
  if count > max_tabled_kinds {
    ask(@kinds, from, to, switch_cost)
  } else {
    @table[from * count + to]
  }
}

fn ask<Kind>(kinds: [Kind], from: Int, to: Int, switch_cost: pure fn(Kind, Kind) -> Cost) -> Cost {
  require 0 <= from < kinds.size, 0 <= to < kinds.size

  if from == to { 0 } else { switch_cost(kinds[from], kinds[to]) }
}
