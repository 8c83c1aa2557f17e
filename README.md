# Meal Tray Sequence Queue

A TCP server that feeds airline meal trays to assembly lines in cart-loading order. Planners send each flight's cart layout and meal counts, and revise them at any time. Work that's still unsent is simply rewritten. Trays that are already underway get follow-up additions, swaps and removals, which reuse finished trays where they can. Everything is saved before it's acknowledged.

## Running it

    stet build
    export PLANNER_TOKENS=ann:a-token-for-the-planner LINE_TOKENS=north:a-token-for-the-line
    tmp/main --listen 127.0.0.1:9000 --data data

Each variable holds `name:token` pairs, separated by commas. The server won't start if a token is under 16 bytes, not counting blanks around it. In real use, make each token from 16 random bytes, and keep the server on a trusted network, since it doesn't encrypt its traffic.

Here a planner (P) and a line (L) each have a connection, as from `nc 127.0.0.1 9000`. After two trays have been sent, one passenger changes their meal and another is upgraded.

    P> PLANNER a-token-for-the-planner
       OK
    L> LINE a-token-for-the-line
       OK
    P> PLAN BA117-0108 1 north 2027-01-08T14:00:00Z CARTS Y1:economy:28 J1:business:8 MEALS economy:beef:3
       OK
    L> FETCH 2
       OK 2
       1 BA117-0108 ADD Y1:1 beef NEW
       2 BA117-0108 ADD Y1:2 beef NEW
    L> CONFIRM 1
       OK
    P> PLAN BA117-0108 2 north 2027-01-08T14:00:00Z CARTS Y1:economy:28 J1:business:8 MEALS economy:beef:1 economy:veg:1 business:beef:1
       OK
    L> FETCH 5
       OK 3
       2 BA117-0108 ADD Y1:2 beef NEW
       3 BA117-0108 SWAP Y1:2 beef veg NEW
       4 BA117-0108 ADD J1:1 beef SPARE

A plan can also pin meals to slots, and mix the rest across the carts. Here the kosher meal is in its passenger's cart, and both carts offer a choice.

    P> PLAN BA9-0108 1 north 2027-01-08T16:00:00Z CARTS A:Y:4 B:Y:4 MEALS Y:beef:4 Y:veg:2 Y:KSML:1 PINS A:1:KSML MIX
       OK
    P> CARTS BA9-0108
       OK 7
       A:1 KSML
       A:2 beef
       A:3 beef
       A:4 veg
       B:1 beef
       B:2 beef
       B:3 veg

## The protocol
A request is one line of words, and the first has to be `PLANNER token` or `LINE token`, where the token is the rest of the line. The reply is `OK …` or `ERR word`, and a listing is `OK n` followed by n lines. A name is 1 to 32 letters, digits, dots, dashes or underscores.

| A planner sends | To |
|-|-|
| `PLAN flight revision line departure CARTS cart:cabin:slots… MEALS cabin:meal:count… [PINS cart:number:meal…] [MIX]` | Open or revise a flight. It's always the whole plan, with the carts in loading order. Revisions count up by one from 1, and the departure is in RFC 3339. To cancel a flight, list no meals |
| `FLIGHTS` | List the open flights |
| `SHOW flight` | Read the latest plan, from its revision on, with any pins in their given order, and MIX |
| `STATUS flight` | Get the revision, and `queued` (some work is unsent), `sent` (some is unconfirmed) or `ready` |
| `QUEUE flight` | List the next 50 unsent instructions |
| `SENT flight` | List the instructions that are sent and unconfirmed, lowest number first, as `line number instruction` |
| `CARTS flight` | List each slot that's to have a meal in the end, and its meal |
| `LOADED flight` | List each slot that holds a tray now, and its meal, going by confirmed instructions alone. The slots come in loading order, and then those that the layout no longer has, by cart name and number. The spare rack isn't listed |
| `RACK flight` | List what's on the flight's spare rack now, as `meal count`, going by confirmed instructions alone. The meals are sorted by character code, so capitals come first |
| `SCRAP flight [AS label]` | Write off the trays on that rack, and list them in the same form. A label is a name, and one that the flight has had before just gets the same reply again. If it leaves k trays that sent instructions need, the first line is `OK n LEFT k` (see below) |
| `CLOSE flight` | Retire a flight that's ready. Its name can't be used again, so put the date in it |

| A line sends | To |
|-|-|
| `FETCH n [seconds]` | List its next n unconfirmed instructions, as `number flight instruction`. Those that were sent before come first. If there are none, it waits that long for some, or until the line's next request |
| `CONFIRM number` | Report that the next instruction in sequence is done |

| An instruction | Means |
|-|-|
| `ADD slot meal source` | Put a tray into this empty slot |
| `SWAP slot old new source` | Put the slot's tray on the flight's spare rack, and another in its place |
| `REMOVE slot meal` | Put the slot's tray on the flight's spare rack |

A slot is `cart:number`. The source is `NEW` to build the tray, `SPARE` to take it from the rack, or the slot to move it from. A line works on its earliest departure first, and fills a flight's slots before it removes leftovers. A flight that's moved to another line waits until the first has confirmed what it was sent. An instruction is fixed once it's fetched, so a small n leaves less to correct.

A pin ties one of the meals counted for a cart's cabin to a slot, and isn't an extra. Its slot has to be in the layout (or the plan gets `ERR no_slot`), and a cabin can't have more pins of a meal than its count (`ERR overpinned`). `MIX` spreads each meal over its cabin's carts in proportion to their sizes, where otherwise the meals fill them one after another. A pin can move a tray that's been sent, but MIX never does, so give it before the line starts. Both last only while each revision repeats them. NOTES.md says exactly which slot a meal gets.

Every request is safe to send again, which is what to do after `ERR down`, `ERR busy` or no reply, but SCRAP needs a label for that (see below). **A request that's answered `ERR down` may have been saved,** since that means only that the server couldn't be sure of saving it. src/rejection.stet explains the other errors, which change nothing. The server closes the connection after `ERR down`, `ERR busy`, a failed sign-in, `ERR unknown`, `ERR too_long` or ten idle minutes.

The limits are 5,000 open flights, or fewer if memory is short (see below), each with 100 carts, 2,000 slots, 100 meal counts and 500 pins. A request may take 16,384 bytes, so a plan with that many pins needs short names. A plan also gets `ERR too_large` if `PLAN flight ` and SHOW's wording of it would take more, so that it can be resent as it's shown. A fetch may take 100 instructions and 300 seconds.

## When spare trays go off
1. Choose a label that the flight hasn't had, and send `SCRAP flight AS label`.
2. Resend it, with the same label, until the reply is `OK`.
3. Throw away what it lists, once, taking each meal's oldest trays.

A meal that would have come from one of those trays is then built `NEW`, and trays that reach the rack afterwards are reused as usual. SCRAP needs no revision, and leaves the plan, the carts and other flights as they are.

**If the reply begins `OK n LEFT k`, the line must replace each of those k old trays with a fresh one before it confirms the instruction that takes it.** SCRAP leaves any tray that a sent instruction needs, since an instruction can't be changed once it's fetched. `RACK flight` shows which meals were left, and the `SPARE` instructions in `SENT flight` show where they're going. Look in those slots too, in case a tray is already there.

The reply is saved with the scrap, even if it's `OK 0`. Until the flight is closed, the same label from any planner gets that reply and changes nothing. A flight may have 100 labels, and a SCRAP with a 101st gets `ERR full` and scraps nothing. SCRAP still works without a label, but if that reply is lost, nothing can say which trays it scrapped. Don't go by RACK, which leaves out unconfirmed work and any SCRAP that's still being saved.

## When a line breaks down
A line keeps its unconfirmed instructions, and their flights wait for them, even if they're moved to another line. `SENT flight` shows which line holds them, whether or not it still has a token.

To recover, sign another terminal in as that line. If it needs a new token, put one in `LINE_TOKENS` under the same name, and restart the server. That terminal then finishes those instructions, and confirms them in sequence. Check the carts first, since one may have been carried out and never confirmed. `FETCH 1` shows the next, which may be for another of the line's flights. Once none is left it fetches new work, so move all the line's flights first if it's to get no more.

A line may have several connections, but they're all shown the same work, and each gets `OK` for confirming it. **Only one terminal should build for a line at a time,** or a tray can be built twice.

## Memory
Set the server's memory with `STET_MEMORY`, as in `STET_MEMORY=2G`, and give it at least 32M. Otherwise it takes the container's limit, or the machine's. Open flights are kept there, each with room for all its trays and labels, so that lines can finish every flight that's accepted. A flight counts as 8 KB, plus 300 to 370 bytes for each tray, and half that for each cart, meal count and pin. Names over 16 letters take the most.

**A plan that there's no room for gets `ERR full`, and changes nothing.** Close the flights that are ready, or restart with more memory, and send it again.
- A new flight is refused if the open flights would count for over two thirds of the memory. So 100M holds about 500 flights of 420 meals, or 85 of the largest, and 5,000 of those need 6G.
- It's also refused if the memory that's really in use, with the room that's kept, would pass 63%. That includes about 60 bytes for each flight that was ever closed.
- A revision is refused only if it needs more room than the flight had, and that would pass 67%. So a retry or a cancellation still works.

Lines get `ERR down` and no new work once 75% is in use. Plans don't cause that, but lowering the limit can, and so can data from a release that didn't keep this room. Restart with more memory until enough flights are closed.

## Backing up or moving the data
**Stop the server cleanly, and copy the whole data folder.** To stop it, send SIGTERM and wait for it to exit with 0. Let the copy finish before you start a server on either folder.

**An older or partial copy can bring back scrapped trays and reuse instruction numbers.** The server may start on one without complaint, since it can't tell a file that was cut short from a crash.

## How far it's checked
The proofs cover the stored data, and the functions that decide each request. The code that connects those functions to a client is mostly only tested.

**Proved of every change to the store,** including any that's added later (`State.rules` in src/state/rules.stet, with src/for_proofs/):
- An instruction that a line has yet to confirm is never altered or renumbered, and no number is reused. It leaves the queue only when that line sends CONFIRM with its number, and only in sequence.
- Each of a flight's instructions joins its line's queue exactly once, in order and under that flight's name. Nothing else joins a queue.
- Two lines never hold unconfirmed work for the same flight.
- Followed in order, no instruction puts a tray into an occupied slot, or asks for a tray that isn't there.
- The slot that's filled next is the first that lacks its meal, in the cart order of the plan at the time. No leftover is removed while a slot lacks its meal.
- A tray is built only if the flight has none of that meal that's spare or misplaced. Scrapped trays don't count.
- A flight's plan changes only by its next revision.
- A revision leaves a tray where it is, unless its slot is gone, another meal is pinned there, or its cabin has too many of that meal, counting the pins.
- With MIX, no pins and nothing sent, a revision spreads each meal so that any two carts of the same cabin and size differ by at most one tray.
- The server's record of what's in a flight's carts and on its rack starts empty. Each confirmed instruction changes it exactly as the instruction says. The only other change is that scrapping takes trays off the rack.
- Scrapping empties the rack, except for the fewest trays that the flight's sent, unconfirmed instructions need. It changes no plan, cart, queue or other rack.
- No instruction needs a scrapped tray. Each sent `SPARE` instruction has a tray of its meal that wasn't scrapped, or that an earlier instruction puts on the rack.
- The reply that's saved under a label is never changed or forgotten while its flight is open.
- A flight is forgotten only when all its instructions are sent and confirmed, and it then stays closed.

**Proved of the functions that decide each request:**
- A repeat of a flight's latest plan is accepted. Any other plan is accepted exactly when its meals fit their cabins, its pins are within its layout and counts, and it's next in turn: the next revision of an open flight, or revision 1 of a new flight that there's room for. It also has to need no more memory than before, or stay within the allowance, going by the server's own estimates. Either kind first has to be well formed, within the limits and for a known line, which is only tested.
- A flight's instructions come to an end unless it's revised again. Following them all, in order, leaves each cabin with exactly the meals of the latest accepted plan, every pinned meal in its slot, and no tray outside the layout.
- Only a line's own `FETCH n` adds to its queue, and never beyond n unconfirmed instructions. The queue is filled to n, unless its flights have no more or are waiting for another line.
- A line can confirm its next instruction, but can't skip one or confirm one that wasn't sent.
- An open flight is `ready`, and can be closed, exactly when all its instructions are sent and confirmed.
- For any open flight, SENT finds exactly the instructions that a line has yet to confirm, each with that line and its number there, lowest first.
- For any open flight, LOADED finds exactly the trays that the record has in its carts. Their slots are put in the order given above, once each.
- For any open flight, RACK finds exactly the trays that the record has on its rack, and SCRAP finds each of them to be either written off or left.
- A SCRAP with a label that its open flight has had gives the saved reply, and changes nothing. With a new label it scraps and saves the reply that it gives, unless the flight has 100 labels, when it changes nothing.
- Of a planner's requests, only PLAN, SCRAP and CLOSE can change the stored data. Only SCRAP scraps trays, and only on the flight that it names.

The proofs assume that Stet's store works as its authors say, and that only this program has written the data. They can't know whether a line really did what it confirms, or whether staff threw away what SCRAP listed and replaced what it left. Spare trays are only counted by meal, so it's up to staff to tell a scrapped tray from a fresh one. No proof stops code that's added to src/state.stet later from faking a confirmation.

**Also checked at run time,** before every save: that no unconfirmed instruction is altered or renumbered, that one leaves the queue only by its own confirmation, and that an open flight's labels keep their replies.

**Only tested:**
- That a request is read as it was written and passed to its function, so that `OK` means it was carried out. The one part that's proved is that a plan's carts are read as written, in order.
- That each reply shows what its function found, including SCRAP's `LEFT` and the reply that's saved under a new label, and that RACK and SCRAP list the meals in order of name.
- That the memory which is kept for accepted flights is enough, so that more plans never stop the lines.
- That SHOW's wording of a plan can be resent, and that a copy of a stopped server's folder works.
- That earlier departures go first, and that QUEUE shows what a line will get.
- Which free slot a meal gets, which surplus tray becomes unwanted and which leftover goes first. That includes how MIX treats unequal carts, pins and sent trays. A correction doesn't always take the fewest instructions possible.
- That dropping a pin or turning MIX on or off causes no work once everything is sent, and which error a plan with several faults gets.
- Signing in, the limit on wrong tokens, the refusal to start with a short or shared token, that no token is printed, `ERR busy` from a full server, and waiting for work.
- That what was sent, scrapped or acknowledged survives a crash, a power failure or a full disk, and that simultaneous requests take turns.

src/kitchen.tests plays random revisions and SCRAPs against a kitchen that follows the instructions' text, and compares SENT, LOADED and RACK with it at each step. src/slot_model.tests compares each meal's slot with a slow model. test/run.sh takes the largest flight through the built server, scraps its trays, and gives the largest plan with 500 pins and MIX a second to be answered. test/memory.sh fills 100M with flights while a line works. slow/crowded.sh does that with drawn flights, revisions and labels, and is run by hand, since it takes minutes.
