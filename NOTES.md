# Notes

## Open questions
- **Does a meal need one particular slot, such as its passenger's seat?** The spec gives only counts, so a meal may be in any slot of its cabin's carts. That lets most trays stay where they are after a revision.
- **May a finished tray be reused on another flight?** For now it may not, since menus and shelf life differ. A tray that's taken out of a cart waits on its own flight's spare rack.
- **What if a line can't carry out an instruction, or drops a tray?** The spec has no way to say so. An instruction that was sent is taken to happen, so the line has to put it right before it confirms.
- **What if an aircraft leaves before its carts are ready?** The server doesn't watch the clock, and a flight can't be closed with work outstanding. The planner revises it to match what was loaded.

## What must always hold
1. An instruction that was sent to a line is never changed or renumbered, even by a crash.
2. Following all the instructions leaves exactly the latest requested meals in the carts.
3. No instruction puts a tray into an occupied slot, or reaches for a tray that isn't there.
4. Carts are filled in their loading order.
5. No tray is built while a finished one of the same meal is going unused on that flight.
6. A line confirms its instructions in sequence, and can't skip one.
