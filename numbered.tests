// Puts a test's queue and costs in the form that the searches take.

import ./cost_table { CostTable, by_number }
import ./jobs { Job, Queue, queue_of }
import ./rules { Cost, Item }

// `table` has been filled from `cost`, as it is for any search but the exact one.
pub data Numbered { jobs: List<Job>, table: CostTable, cost: fn(Int, Int) -> Cost }

pub fn Numbered.new(items: [Item<Int>], switch_cost: pure fn(Int, Int) -> Cost) -> Numbered {
  Queue { jobs, kinds } = queue_of(items)
  rows = List.filled_by(kinds.size, from => {
    List.filled_by(kinds.size, to => by_number(kinds, from, to, switch_cost))
  })

  cost = cell(rows, _, _)
  var table = CostTable.new(kinds.size)
  table.fill(cost)
  Numbered { jobs, table, cost }
}

fn cell(rows: List<List<Cost>>, from: Int, to: Int) -> Cost { rows[from][to] }
