#!/bin/sh
# An importer whose own claim rests on plan's or replan's has to prove the searches again, for its
# own kinds and costs. That has to work even if its costs may panic.
# Run this from the package's folder.
exec test/importer.sh '
pub fn order_of(items: [Item<Paint>]) -> List<Int> {
  claim if succeeds {
    result.size == items.size
      and every place, index in result { place <= index + items[index].later }
  }

  changeover.plan(items, purge_seconds).order
}

pub fn new_order_of(edit queue: LiveQueue<Paint>) -> List<Int> {
  claim if succeeds { queue.allows(result) }

  queue.replan(purge_seconds).order
}'
