# Notes

## Open questions about the spec
- Are the limits the same for the whole queue, or each item's own? Here each item has its own `earlier` and `later`, which covers both readings.
- Does the first item cost anything, as when the line is already set up for some kind? Here it's free. A caller can put that kind first, in an item that can't move.
- What are "small" limits? Here the exact search has a budget of work, and limits are small if it finishes within that. Limits of up to 5 always are.
- May looser limits give a dearer plan? Here they may, when the exact search can't finish: giving one item of 2,000 no deadline made a plan 25% dearer. `plan` could also search exactly with every limit cut to 5 and keep the cheaper order, but that adds 10 to 60 s for a million items.
- Among equally cheap orders, is it better to have less movement or fewer runs? Here it's less movement, so kinds with free switches between them are left mixed. A caller who wants them together can charge 1 for those switches.
- Should a queue be refused if its original cost doesn't fit in an Int? Here it is, even if another order's would, so a switch that's forbidden by a cost of `Int.max_value()` fails the call if the original order makes it and pays for any other.

## Rules that must always hold
1. Every item comes back exactly once.
2. No item moves more places earlier or later than its limits allow.
3. Items of one kind keep their order.
4. The new order never costs more than the original.
5. An order is called best only when the exact search finished, and then no allowed order is cheaper.
6. The runs, the cost and the saving that I'm told are those of the order that I'm given.
7. `plan` always ends, and doesn't panic unless my `switch_cost` does.

## Other rules
- If nothing is saved, the order is the original one.
- Among equally cheap orders, the exact search returns one that moves the items the fewest places in all. The other search only tries to undo needless movement.
- The same call always gives the same plan.
- An order that the exact search didn't finish on isn't called best, even if it plainly is, as when it costs nothing.
- `switch_cost` is only asked about two different kinds that are both in the queue, but may be asked about any such pair, and more than once.
- A limit that reaches past an end of the queue is fine, so `Int.max_value()` means no limit.
- `arrange` panics if its list isn't the size of the plan, or if the plan was built by hand with a position outside the list.
