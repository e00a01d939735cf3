# Notes

## Open questions about the spec
None.

## Rules that must always hold
An order is *allowed* if it has every item exactly once, moves none beyond its limits, and keeps the items of each kind in their order of arrival. For a replan, the *original* is the standing order that it replaces, and every cost includes the switch from the kind that the line is on.

Of every plan and replan:
1. The order is allowed, and never costs more than the original.
2. It's called best only when the exact search finished, and then no allowed order is cheaper.
3. The runs, the cost and the saving are those of that order, with each item counted as its latest kind.
4. With the default budget or more, no allowed order that keeps every item within 5 places of the original is cheaper. If no item in it was given a limit above 5, it's proven best.
5. The call always ends, and doesn't panic unless `switch_cost` does.

Of a live queue, after any mix of calls:

6. No item is lost or runs twice. Each runs within the limits that it arrived with, and after the earlier items of its kind, by the kinds that they have when it runs. The standing order can always be run that way, without counting on items that haven't arrived.
7. A change of kind alters that item's kind and nothing else about any item, and runs none. After a change or a named item, the standing order stays if it's still allowed.
8. A named item is refused only if no allowed order starts with it, and a change only if the item isn't waiting or no allowed order would be left. A refusal changes nothing.
9. Whenever the waiting items' order of arrival is allowed, a replan costs no more than it would with the same budget if they stood in that order.
10. Time and memory depend on the waiting items, and not on how many have run. A change takes one look through them if the standing order stays, and otherwise about as long as sorting them.

## Other rules
- Among equally cheap orders, fewer runs don't count, so kinds with free switches between them are left mixed. A plan that isn't proven best may still have needless movement.
- A queue whose original cost doesn't fit in an Int is refused even if another order's would fit. So a switch that's forbidden by a cost of `Int.max_value()` fails the call if the original order makes it and pays for any other.
- The exact search saves up unused budget, and may spend a thousand items' worth at one place.
- In a queue of more than 2,048 items, the habit only compares the kinds that are due soonest, and fewer the longer the queue is.
- An order that the exact search didn't finish on isn't called best, even if it plainly is, as when it costs nothing. Nor is a replan called best just because its search from the order of arrival finished.
- `switch_cost` may be asked about any two different kinds in the queue, even if no allowed order has that switch, and more than once.
- `arrange` panics if its list isn't the size of the plan, or if the plan was built by hand with a position outside the list.
- A replan frees the room that a burst of arrivals left behind.
- With nothing waiting, a replan is proven best whatever its budget.
- Naming an item doesn't look at costs. If the others can't keep their standing order, only those that stood ahead of it move.
- If a change of kind needs a new standing order, that's the order of arrival whenever it's allowed, so what earlier replans saved is lost until the next one.
