# Notes

## Open questions
- **Does a meal need one particular slot, such as its passenger's seat?** The spec gives only counts, so a meal may be in any slot of its cabin's carts. That lets most trays stay where they are after a revision.
- **May a finished tray be reused on another flight?** For now it may not, since menus and shelf life differ. A tray that's taken out of a cart waits on its own flight's spare rack.
- **Is a meal the same tray in every cabin?** For now it is, so an economy `beef` may be reused in business. If the trays differ, planners have to give them different names.
- **Should a correction take the fewest instructions?** Each one puts a wrong slot right, but the first misplaced tray is the one that's reused. So with business loaded first, an upgrade and a meal change can take ADD, ADD, REMOVE, where ADD, SWAP would handle the same trays.
- **What if a line breaks down with work unconfirmed?** Its flights can be moved, but get no work on the new line and can't be closed until the old one confirms. If its token has been withdrawn, that's never, and STATUS only says `queued` or `sent`. Someone has to carry out those instructions and confirm them with a token for the old line. The alternative is to let a planner hand them over, which would renumber them.
- **What if a line can't carry out an instruction, or drops a tray?** The spec has no way to say so. An instruction that was sent is taken to happen, so the line has to put it right before it confirms.
- **What if an aircraft leaves before its carts are ready?** The server doesn't watch the clock, and a flight can't be closed with work outstanding. The planner revises it to match what was loaded. Until then, its line goes on building it ahead of later flights. The counts have to come from the floor, since CARTS shows what's wanted and no request shows what's loaded.
- **May two terminals work on one line at once?** Both are shown the same instruction, and both get OK for confirming it, so two people could build one tray. That's what makes a retry safe. The alternative is one connection for each line, with a new one ending the old.
- **Should the server refuse a short token?** It only logs a warning, and doesn't limit guesses from a private network, where a four-digit token can be found in seconds. Refusing those under 16 bytes would stop that, and also stop any server that uses one from starting.
- **Should plans be refused before memory runs short?** Plans within the limits can fill a small machine, and then no line gets new work until a planner cancels and closes some flights. The alternative is a lower limit on all the open flights' slots together.

## What must always hold
1. An instruction that was sent to a line is never changed or renumbered, even by a crash.
2. Following all the instructions leaves exactly the latest requested meals in the carts.
3. No instruction puts a tray into an occupied slot, or reaches for a tray that isn't there.
4. Carts are filled in their loading order.
5. No tray is built while a finished one of the same meal is going unused on that flight.
6. A line confirms its instructions in sequence, and can't skip one. Nothing else takes an instruction off its queue.
7. Each of a flight's instructions is queued once, in order, for the flight's line. Two lines never hold unconfirmed work for the same flight.
8. A flight is ready, and can be closed, only when all its instructions are sent and confirmed.
9. A plan is refused as overfull only if a cabin has more meals than slots.
10. An instruction is sent only when its line fetches it, so a revision can rewrite the rest.
11. Every token that the server starts with signs its owner in, and none is logged.

## Other rules
- When a cabin has too many trays of a meal, those latest in the loading order go.
- A meal that needs a slot takes an unwanted tray's before an empty one. Meals get slots in the order that the plan lists them.
- Trays aren't moved just to close a gap, so a cart may have empty slots between full ones.
- A cart's name identifies it from one revision to the next. If the name stays, so do the trays that are still wanted in it. If the name goes, or the cart shrinks, the trays that lose their slots are moved or removed.
- A misplaced tray is reused before one from the spare rack, and the earliest in the loading order goes first.
- Leftovers are removed in loading order, and then from the slots that the layout no longer has, by cart name.
- Flights that depart at the same time are built in the order of their names.
- Names are case-sensitive.
- Any planner may change any flight.
- Closing a flight forgets its spare rack.
- The server won't start, and exits with 2, if there's no planner or no line, a token is given twice, or a line's name isn't a valid name.
- Once a request has begun, the rest of its line has to arrive within 30 seconds, or the connection is closed.
- A public address may try 30 wrong tokens, and then one every 2 seconds. Beyond that it gets `ERR busy`. Tokens of 16 bytes or more are always checked, and local and private addresses aren't limited.
