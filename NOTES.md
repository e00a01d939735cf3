# Notes

## Open questions about the spec
- Are the limits the same for the whole queue, or each item's own? Here each item has its own `earlier` and `later`, which covers both readings.
- Does the first item cost anything, as when the line is already set up for some kind? Here it's free. A caller can put that kind first, in an item that can't move.
- What are "small" limits? Here the exact search has a budget of work, and limits are small if it finishes within that. Limits of up to 5 always are.

## Rules that must always hold
1. Every item comes back exactly once.
2. No item moves more places earlier or later than its limits allow.
3. Items of one kind keep their order.
4. The new order never costs more than the original.
5. An order is called best only when the exact search finished, and then no allowed order is cheaper.
6. The runs, the cost and the saving that I'm told are those of the order that I'm given.
