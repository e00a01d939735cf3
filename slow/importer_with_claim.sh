#!/bin/sh
# An importer whose own claim rests on plan's or replan's has to prove the searches again, for its
# own kinds and costs. That has to work even if its costs may panic.
# Run this from the package's folder.
exec test/importer.sh '
pub fn order_of(items: [Item<Paint>]) -> List<Int> {
  claim if succeeds {
    result.size == items.size
      and every place, index in result { place <= index + items[index].later }
  }

  changeover.plan(items, purge_seconds).order
}

pub fn plan_of(items: [Item<Paint>]) -> changeover.Plan<Paint> {
  claim if succeeds { result.saving >= 0 and every run in result.runs { run.start < run.end } }
  claim if succeeds and result.order.size == 2 and items[0].kind != items[1].kind {
    result.cost + result.saving == purge_seconds(items[0].kind, items[1].kind)
  }

  changeover.plan(items, purge_seconds)
}

pub fn new_order_of(edit queue: LiveQueue<Paint>) -> List<Int> {
  claim if succeeds { queue.allows(result) }

  queue.replan(purge_seconds).order
}'
