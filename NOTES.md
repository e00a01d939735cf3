# Notes

## Open questions about the spec
None.

## Rules that must always hold
For `plan`:
1. Every item comes back exactly once.
2. No item moves more places earlier or later than its limits allow.
3. Items of one kind keep their order.
4. The new order never costs more than the original.
5. An order is called best only when the exact search finished, and then no order that my own limits allow is cheaper.
6. The runs, the cost and the saving that I'm told are those of the order that I'm given.
7. `plan` always ends, and doesn't panic unless my `switch_cost` does.
8. With the default budget or more, no plan costs more than the best order with my limits cut to 5.

For a live queue, rules 5 to 7 hold of each replan, and also:

9. However I mix adding, replanning, changing kinds and running, no item is lost or runs twice, and each runs within its limits and after the earlier items of its kind, by the kinds that they have when it runs.
10. The standing order is always allowed, without counting on items that haven't arrived.
11. A replan never costs more than the order that it replaces, counting the switch from the kind that the line is on.
12. With the default budget or more, no allowed order that keeps every item within 5 places of its standing place is cheaper than a replan. If no waiting item was given a limit above 5, that replan is proven best.
13. An item that I name is refused only if no allowed order starts with it. The others keep their standing order if that's still allowed.
14. A refusal changes nothing.
15. Time and memory depend on the waiting items, and not on how many have run.
16. A change of kind adds, loses and runs no item, and alters no item's number or limits, and no other item's kind. It moves none if the standing order is still allowed.
17. Every cost, saving and run that I'm told after a change counts the item as its new kind.
18. A change is refused only if the item isn't waiting, or if no allowed order would be left. It takes a look through the waiting items if the standing order stays, and otherwise about as long as sorting them.
19. Whenever the waiting items' order of arrival is allowed, a replan costs no more than it would with the same budget if they stood in that order.

## Other rules
- If nothing is saved, the order is the original one. In this rule and those below, a replan's original is the standing order.
- Among equally cheap orders, less movement wins, and not fewer runs, so kinds with free switches between them are left mixed. The exact search returns an order that moves the items the fewest places in all. The other search only tries to undo needless movement.
- With up to 2,000 items whose kinds are widths, by any names, one limit for all and the default budget, `plan` costs at most a quarter more than sorting blocks by hand.
- Limits are "small" if the exact search finishes within its budget and its memory.
- A queue whose original cost doesn't fit in an Int is refused even if another order's would fit. So a switch that's forbidden by a cost of `Int.max_value()` fails the call if the original order makes it and pays for any other.
- The same call always gives the same plan.
- An order that the exact search didn't finish on isn't called best, even if it plainly is, as when it costs nothing.
- `switch_cost` is only asked about two different kinds that are both in the queue, but may be asked about any such pair, and more than once. For a replan, those are the waiting items' kinds and the one that the line is on.
- A limit that reaches past an end of the queue is fine, so `Int.max_value()` means no limit.
- `arrange` panics if its list isn't the size of the plan, or if the plan was built by hand with a position outside the list.
- With nothing waiting, a replan is proven best whatever its budget.
- Naming an item doesn't look at costs. If the others can't keep their standing order, only those that stood ahead of it move.
- If a change of kind needs a new standing order, that's the order of arrival whenever it's allowed, so what earlier replans saved is lost until the next one.
