# Reviews

## 2027-01-08, at 8628812 (after RACK and SCRAP)
**No bug found.** I read the code and its claims, and tried these on the built server:
- 90,000 random steps of revisions with pins and MIX, line moves, fetches, confirmations, repeats and SCRAPs, with 893 restarts. RACK, LOADED, CARTS, SENT and STATUS matched a separate model after each. A third of the runs began on data from the build before RACK.
- Two planners, two senders of SCRAP and three terminals at once, for 12,663 instructions. Every tray built ended in a cart, on the rack or in one SCRAP's reply, and no revision was accepted twice.
- Strangers, the other role's commands, 18 odd token settings, odd dates, names such as `MIX` and `SPARE`, a request cut short or at 16 KB, and a terminal that hangs up while it waits.
- A second server on the folder, also through a link, and data files that were cut, damaged, removed, or replaced while in use. Only case 3 below lost anything.
- 5,000 of the largest flights, nearly all unsent: 1.6 GB, and 7 seconds to restart. With a 200 MB limit, just after a plan was refused for lack of memory, SCRAP, CONFIRM and CLOSE still worked.

I didn't try a full disk, a power failure, or the limit on a public address's wrong tokens.

### For the owner to decide
Cases 1 and 2 each start with `PLAN F 1 north 2027-01-08T14:00:00Z CARTS A:Y:2 MEALS Y:beef:2`, which north finishes, and a revision 2 with no meals.

1. **Once a line has fetched an instruction for an old tray, SCRAP can't stop it** (NOTES.md's open question). North finishes, revision 3 asks for both beef again, and north fetches. `SCRAP F` gives `OK 0`, just as for an empty rack, while `RACK F` shows `beef 2`, and both are then loaded. A line that's waiting in FETCH gets those instructions as soon as the revision is saved, so there's no time to scrap after it. To get the trays out, revise the meals away, let the line finish, SCRAP, and revise them back. Should SCRAP's reply say what it left?
2. **After a lost SCRAP reply, "keep what RACK shows" can throw away too much** (README.md warns of it). North fetches both removals, does both, and confirms only the first. A SCRAP's reply is lost, and `RACK F` gives `OK 0`, so staff would throw away both trays. North confirms the second, and a revision for one beef gets `ADD A:1 beef SPARE`, with no tray there. If north confirms first, as README.md advises, the count is right, but nothing says which of the two trays was scrapped. Should the last SCRAP's list be readable again?
3. **A data file that's cut short after a crash loses acknowledged work, and the server still starts.** I scrapped 23 trays, let north build 23 new ones, killed the server, and cut `state.1` back to before the SCRAP, as an unfinished copy might. It logged only that 19 bytes were removed. RACK showed `beef 23` again, and when the revision was resent, instruction 47 was `ADD A:1 beef SPARE`, where it had been `NEW`. Stet's store can't tell that from a write that the crash interrupted, so I don't count it as a bug. After a clean stop, the same cut is refused with exit code 4. Should README.md say how to back up and move the data?

Harmless: an argument that isn't UTF-8, as in `RACK` with the byte 0xFF, gets `ERR unknown` and a closed connection, where other malformed arguments get `ERR bad`.
