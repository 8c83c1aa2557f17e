# Reviews

## 2027-01-08, at 8628812 (after RACK and SCRAP)
**No bug found.** I read the code and its claims, and tried these on the built server:
- 90,000 random steps of revisions with pins and MIX, line moves, fetches, confirmations, repeats and SCRAPs, with 893 restarts. RACK, LOADED, CARTS, SENT and STATUS matched a separate model after each. A third of the runs began on data from the build before RACK.
- Two planners, two senders of SCRAP and three terminals at once, for 12,663 instructions. Every tray built ended in a cart, on the rack or in one SCRAP's reply, and no revision was accepted twice.
- Strangers, the other role's commands, 18 odd token settings, odd dates, names such as `MIX` and `SPARE`, a request cut short or at 16 KB, and a terminal that hangs up while it waits.
- A second server on the folder, also through a link, and data files that were cut, damaged, removed, or replaced while in use. Only case 3 below lost anything.
- 5,000 of the largest flights, nearly all unsent: 1.6 GB, and 7 seconds to restart. With a 200 MB limit, just after a plan was refused for lack of memory, SCRAP, CONFIRM and CLOSE still worked.

I didn't try a full disk, a power failure, or the limit on a public address's wrong tokens.

### For the owner to decide
Cases 1 and 2 each start with `PLAN F 1 north 2027-01-08T14:00:00Z CARTS A:Y:2 MEALS Y:beef:2`, which north finishes, and a revision 2 with no meals.

1. **Once a line has fetched an instruction for an old tray, SCRAP can't stop it** (NOTES.md's open question). North finishes, revision 3 asks for both beef again, and north fetches. `SCRAP F` gives `OK 0`, just as for an empty rack, while `RACK F` shows `beef 2`, and both are then loaded. A line that's waiting in FETCH gets those instructions as soon as the revision is saved, so there's no time to scrap after it. To get the trays out, revise the meals away, let the line finish, SCRAP, and revise them back. Should SCRAP's reply say what it left?
2. **After a lost SCRAP reply, "keep what RACK shows" can throw away too much** (README.md warns of it). North fetches both removals, does both, and confirms only the first. A SCRAP's reply is lost, and `RACK F` gives `OK 0`, so staff would throw away both trays. North confirms the second, and a revision for one beef gets `ADD A:1 beef SPARE`, with no tray there. If north confirms first, as README.md advises, the count is right, but nothing says which of the two trays was scrapped. Should the last SCRAP's list be readable again?
3. **A data file that's cut short after a crash loses acknowledged work, and the server still starts.** I scrapped 23 trays, let north build 23 new ones, killed the server, and cut `state.1` back to before the SCRAP, as an unfinished copy might. It logged only that 19 bytes were removed. RACK showed `beef 23` again, and when the revision was resent, instruction 47 was `ADD A:1 beef SPARE`, where it had been `NEW`. Stet's store can't tell that from a write that the crash interrupted, so I don't count it as a bug. After a clean stop, the same cut is refused with exit code 4. Should README.md say how to back up and move the data?

Harmless: an argument that isn't UTF-8, as in `RACK` with the byte 0xFF, gets `ERR unknown` and a closed connection, where other malformed arguments get `ERR bad`.

## 2027-01-08, at c70d57a (a second look, where the first didn't)
**No bug found.** I tried these on the built server:
- 120,000 random requests against a model of the rules in NOTES.md and the tickets, which predicts each reply's exact text. That covers which slot a meal gets, each instruction, QUEUE, SHOW and the order of errors. It had tied departures, time zones, the years 2 to 9998, and names that begin with one another. Every reply matched.
- 96,000 more against that model, with kills at random moments, a limit on file size, and writes, syncs and truncations made to fail as on a full or faulty disk. There were 954 `ERR down` replies and 719 starts. Nothing acknowledged was lost, and no instruction changed.
- Data with unconfirmed work from three older builds (18c91fc, a849c1a and ea311fd), after a kill or a clean stop. Every reply matched the model.
- Twelve aircraft changes of the largest flight, leaving 22,000 trays in carts that were gone: `FETCH 100` took 0.2 seconds. With 100 of the largest flights waiting for a broken line, the other line's `FETCH 100` took 1.6 seconds. Fully loaded, each of those takes 0.6 MB, within what README.md says.
- Batches of 2,000 requests to a late reader, CRLF, and the timeouts in real time. A line that waits in FETCH past the ten idle minutes keeps its connection, and gets its work.

I didn't try a real power failure, or the limit on a public address's wrong tokens.

### For the owner to decide
4. **"Keep what RACK shows" can also keep trays that are scrapped.** RACK can answer while a SCRAP's outcome is still unsettled. North finishes `PLAN F 1 north 2027-01-08T14:00:00Z CARTS A:Y:3 MEALS Y:beef:3`, and a revision to one beef. I then saw it in two ways:
   - With each sync held up for 5 seconds, a planner sends `SCRAP F` and hangs up after 2. `RACK F` on a new connection shows `beef 2`, and four seconds later gives `OK 0`.
   - With both syncs and truncations failing, `SCRAP F` gets `ERR down`, and `RACK F` shows `beef 2`. After a restart on a sound disk, RACK gives `OK 0`. So the SCRAP was saved, though README.md explains `ERR down` as "the data couldn't be saved". If only the write or the sync failed, the trays stayed counted.

   Either way, staff who follow README.md keep both old trays, and another SCRAP gives `OK 0`. Revise the last beef away, let north finish, and revise it back. North gets `ADD A:1 beef SPARE`, with two scrapped trays lying beside the good one. I don't count it as a bug, since each reply was right when it was given, and the advice is the ticket's. Should the advice be to resend SCRAP until it gets `OK`, and only then go by RACK? That gave the right rack in both cases.
5. **Planners can fill the memory and so stop every line** (README.md warns of it). With `STET_MEMORY=100M`, 1,452 flights of 420 meals were accepted, and the next got `ERR down`. So did `FETCH 1`, so no flight could be finished to make room. Cancelling a flight and closing it still worked, and after that and a restart, FETCH did too. Should new flights be refused earlier, to leave room for building those that were accepted?

Harmless: a terminal that closes its sending side after `FETCH 1 2`, with no work to get, is disconnected with no reply.
