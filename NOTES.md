# Notes

## What must always hold
1. An instruction that was sent to a line is never changed or renumbered, even by a crash.
2. Following all the instructions leaves exactly the latest requested meals in each cabin's carts, with every pinned meal in its slot.
3. No instruction puts a tray into an occupied slot, or reaches for a tray that isn't there.
4. Carts are filled in their loading order.
5. No tray is built while a finished one of the same meal is going unused on that flight, unless that one was scrapped. A scrapped tray never goes into a cart, even after a restart.
6. A sent tray leaves a slot that still exists only because of a pin, or because its cabin has too many.
7. With MIX, no pins and nothing sent, a cabin whose carts are all one size has each meal spread so that any two differ by at most one tray.
8. A plan is refused as overfull only if a cabin has more meals than slots.
9. Each of a flight's instructions is sent once, in order, and only when the flight's line fetches it, so a revision can rewrite the rest. Two lines never hold unconfirmed work for the same flight.
10. A line confirms its instructions in sequence, and can't skip one. Nothing else takes an instruction off its queue.
11. A flight is ready, and can be closed, only when all its instructions are sent and confirmed.
12. SENT shows exactly the flight's unconfirmed instructions, as they were sent. LOADED and RACK show exactly what its confirmed ones leave in the carts and on the rack, less the trays that were scrapped.
13. SCRAP leaves the trays that unconfirmed instructions need, since those can't be changed. Its reply accounts for every tray that RACK showed, as listed or left.
14. A label scraps once at most, and always gets the same `OK` reply while its flight is open.
15. More plans never stop the lines, so long as ready flights are closed.
16. Every token that the server starts with has at least 16 bytes, not counting blanks around it, and signs its owner in. No token is ever printed.

## Other rules

### Which slot a meal gets
- Pinned slots get their meals first, and a tray of another meal there becomes unwanted. A meal that isn't pinned may be in any unpinned slot of its cabin.
- When a cabin has too many trays of a meal, counting its pins, the unpinned ones latest in the loading order go. With MIX they go one at a time, each from the cart with the greatest share of that meal, and among those the latest. A cart's share is the exact fraction of its slots that are given to the meal so far, pins included.
- A meal that needs a slot takes an unwanted tray's before an empty one. With MIX it next prefers the cart with the smallest share of that meal, and then the one with the smallest fraction of its slots given out. Last, it takes the earliest in the loading order. Meals get slots one tray at a time, in the order that the plan lists them.
- Trays aren't moved just to close a gap, so a cart may have empty slots between full ones.
- A cart's name identifies it from one revision to the next. If the name stays, so do the trays that are still wanted in it. If the name goes, or the cart shrinks, the trays that lose their slots are moved or removed.

### Reusing and removing trays
- A meal's name means the same tray in every cabin, so trays that differ need different names.
- A tray is never reused on another flight.
- A misplaced tray is reused before one from the spare rack, and the earliest in the loading order goes first.
- Leftovers are removed in loading order, and then from the slots that the layout no longer has, by cart name and number.
- If one unconfirmed instruction puts a tray on the rack before another takes that meal, the second gets that tray, so SCRAP leaves none for it.
- A line puts a dropped tray right before it confirms.

### Flights and plans
- Any planner may change any flight.
- Names are case-sensitive.
- Flights that depart at the same time are built in the order of their names.
- The server doesn't watch the clock. A planner revises a flight that leaves short, and until then its line goes on building it.
- A plan's parts are read from left to right, and the first fault decides among `bad`, `duplicate` and `too_large`. A list that's too long is `too_large` whatever is in it. A plan that's too long in SHOW's wording is `too_large` next, before `no_line` and the rest. `no_slot` and then `overpinned` come after every other error, except `full` for lack of memory, which is last.
- A plan that's too long in SHOW's wording gets `too_large` even if it repeats one that an earlier release accepted.

### Tokens and connections
- The server won't start, and exits with 2, if PLANNER_TOKENS or LINE_TOKENS is unset or empty (`{}` gives no tokens, and does start), a token is given twice or is too short, or a line's name isn't a valid name. For a short token, the message names the setting and the minimum. Any Unicode space around a token, such as a no-break space, counts as a blank.
- A public address may try 30 wrong tokens, and then one every 2 seconds. Beyond that it gets `ERR busy`. Tokens of 16 bytes or more are always checked, and local and private addresses aren't limited.
- Once a request has begun, the rest of its line has to arrive within 30 seconds, or the connection is closed.
