# Meal Tray Sequence Queue

An airline caterer builds meal trays on assembly lines, in the order that they're loaded into a flight's carts. Bookings and aircraft keep changing while that's underway. This TCP server tells each line what to do next, so that the carts end up with exactly the meals that were last asked for.

A *planner* sends each flight's cart layout and meal counts, and may revise them at any time. A *line* fetches numbered instructions at its terminal, carries them out, and confirms them in sequence. An instruction is *sent* once it's fetched, and is then *unconfirmed* until the line says that it's done. A revision simply rewrites the work that's still unsent. What was sent is put right by further additions, swaps and removals. A tray that comes out of a cart waits on the flight's *spare rack*, in case it can be used again.

## Running it
Build the server, and start it with one planner and one line, called north. It keeps its data in the folder `data`, and saves every change before it replies.

    stet build
    export PLANNER_TOKENS=ann:a-token-for-the-planner LINE_TOKENS=north:a-token-for-the-line
    tmp/main --listen 127.0.0.1:9000 --data data

Each variable holds `name:token` pairs, separated by commas. The server won't start if a token is under 16 bytes, not counting blanks around it. In real use, make each token from 16 random bytes, and keep the server on a trusted network, since it doesn't encrypt its traffic.

## One flight, from its plan to CLOSE
Run `nc 127.0.0.1 9000` in two other windows, one for the planner and one for the line. Type what follows `P>` in the first, and what follows `L>` in the second. The server's reply is shown under each request.

Both sign in. The planner asks for three beef meals in economy, on a flight with an economy cart of 28 slots and a business cart of 8. The line fetches two instructions, and finishes the first.

    P> PLANNER a-token-for-the-planner
       OK
    L> LINE a-token-for-the-line
       OK
    P> PLAN BA117-0108 1 north 2027-01-08T14:00:00Z CARTS Y1:economy:28 J1:business:8 MEALS economy:beef:3
       OK
    L> FETCH 2
       OK 2
       1 BA117-0108 ADD Y1:1 beef NEW
       2 BA117-0108 ADD Y1:2 beef NEW
    L> CONFIRM 1
       OK

Now one passenger changes their meal and another is upgraded, so the planner sends revision 2. The third beef tray was never sent, and is never built. Instruction 2 was sent, so it stands, and two more take its tray to business by way of the spare rack.

    P> PLAN BA117-0108 2 north 2027-01-08T14:00:00Z CARTS Y1:economy:28 J1:business:8 MEALS economy:beef:1 economy:veg:1 business:beef:1
       OK
    L> FETCH 5
       OK 3
       2 BA117-0108 ADD Y1:2 beef NEW
       3 BA117-0108 SWAP Y1:2 beef veg NEW
       4 BA117-0108 ADD J1:1 beef SPARE

The line confirms each one as it's done. The planner sees that the carts are ready, and closes the flight.

    L> CONFIRM 2
       OK
    L> CONFIRM 3
       OK
    L> CONFIRM 4
       OK
    P> STATUS BA117-0108
       OK 2 ready
    P> LOADED BA117-0108
       OK 3
       Y1:1 beef
       Y1:2 veg
       J1:1 beef
    P> CLOSE BA117-0108
       OK

## The protocol
A request is one line of words, and the first has to be `PLANNER token` or `LINE token`, where the token is the rest of the line. The reply is `OK …` or `ERR word`, and a listing is `OK n` followed by n lines. A name is 1 to 32 letters, digits, dots, dashes or underscores.

| A planner sends | To |
|-|-|
| `PLAN flight revision line departure CARTS cart:cabin:slots… MEALS cabin:meal:count… [PINS cart:number:meal…] [MIX]` | Open or revise a flight. It's always the whole plan, with the carts in loading order. Revisions count up by one from 1, and the departure is in RFC 3339. To cancel a flight, list no meals |
| `FLIGHTS` | List the open flights |
| `SHOW flight` | Read the latest plan, from its revision on, with any pins in their given order, and MIX |
| `STATUS flight` | Get the revision, and `queued` (some work is unsent), `sent` (some is unconfirmed) or `ready` |
| `QUEUE flight` | List the next 50 unsent instructions |
| `SENT flight` | List the instructions that are sent and unconfirmed, lowest number first, as `line number instruction` |
| `CARTS flight` | List each slot that's to have a meal in the end, and its meal |
| `LOADED flight` | List each slot that holds a tray now, and its meal, going by confirmed instructions alone. The slots come in loading order, and then those that the layout no longer has, by cart name and number. The spare rack isn't listed |
| `RACK flight` | List what's on the flight's spare rack now, as `meal count`, going by confirmed instructions alone. The meals are sorted by character code, so capitals come first |
| `SCRAP flight [AS label]` | Write off the trays on that rack, and list them in the same form. A label is a name, and one that the flight has had before just gets the same reply again. If it leaves k trays that sent instructions need, the first line is `OK n LEFT k` (see below) |
| `CLOSE flight` | Retire a flight that's ready, and forget its spare rack and its labels. Its name can't be used again, so put the date in it |

| A line sends | To |
|-|-|
| `FETCH n [seconds]` | List its next n unconfirmed instructions, as `number flight instruction`. Those that were sent before come first. If there are none, it waits that long for some, or until the line's next request |
| `CONFIRM number` | Report that the next instruction in sequence is done |

| An instruction | Means |
|-|-|
| `ADD slot meal source` | Put a tray into this empty slot |
| `SWAP slot old new source` | Put the slot's tray on the flight's spare rack, and another in its place |
| `REMOVE slot meal` | Put the slot's tray on the flight's spare rack |

A slot is `cart:number`. The source is `NEW` to build the tray, `SPARE` to take it from the rack, or the slot to move it from. A line works on its earliest departure first, and fills a flight's slots before it removes leftovers. A flight that's moved to another line waits until the first has confirmed what it was sent. An instruction is fixed once it's fetched, so a small n leaves less to correct. A correction doesn't always take the fewest instructions possible.

### Pins and MIX
A pin ties one of the meals counted for a cart's cabin to a slot, and isn't an extra. `MIX` spreads each meal over its cabin's carts in proportion to their sizes, where otherwise the meals fill them one after another. Here the kosher meal is in its passenger's cart, and both carts offer a choice.

    P> PLAN BA9-0108 1 north 2027-01-08T16:00:00Z CARTS A:Y:4 B:Y:4 MEALS Y:beef:4 Y:veg:2 Y:KSML:1 PINS A:1:KSML MIX
       OK
    P> CARTS BA9-0108
       OK 7
       A:1 KSML
       A:2 beef
       A:3 beef
       A:4 veg
       B:1 beef
       B:2 beef
       B:3 veg

A pin can move a tray that's been sent, but MIX never does, so give it before the line starts. Both last only while each revision repeats them. Once everything is sent, dropping a pin or turning MIX on or off causes no work, even if the carts stay uneven. NOTES.md says exactly which slot a meal gets.

### Errors
Every request is safe to send again, which is what to do after `ERR down`, `ERR busy` or no reply, but SCRAP needs a label for that (see below). **A request that's answered `ERR down` may have been saved.** After any other error, nothing has changed.

| `ERR` | Means |
|-|-|
| `denied` | The connection didn't begin with a valid token. |
| `busy` | The server has too many connections, or this address has tried too many wrong tokens. |
| `unknown` | This kind of client has no such command, or some part of the request isn't UTF-8. |
| `too_long` | The request is over 16,384 bytes. |
| `down` | The server couldn't be sure of saving the change, as when its disk or its memory is full. |
| `bad` | An argument is missing, extra, malformed or out of range. |
| `missing` | There's no such flight. |
| `closed` | The flight has been closed. |
| `duplicate` | A plan lists a cart twice or one cabin's meal twice, or pins a slot twice. |
| `too_large` | A plan has too many carts, slots, meal counts or pins, or is too long in SHOW's wording. |
| `no_line` | A plan names a line that has no token. |
| `stale` | A plan is neither the flight's next revision nor a repeat of its latest. |
| `overfull` | A cabin has more meals than its carts have slots. |
| `no_slot` | A pin's slot isn't in the plan's layout. |
| `overpinned` | A cabin has more pins of a meal than its count. |
| `full` | There's no room for another flight or label, or no memory for a plan. |
| `unready` | The flight can't be closed, since some of its instructions are unsent or unconfirmed. |
| `unsent` | The line hasn't been sent an instruction with that number. |
| `sequence` | The line has to confirm an earlier instruction first. |

The server closes the connection after `denied`, `busy`, `unknown`, `too_long` and `down`, and after ten idle minutes.

### Limits
The limits are 5,000 open flights, or fewer if memory is short (see below), each with 100 carts, 2,000 slots, 100 meal counts and 500 pins. A request may take 16,384 bytes, so a plan with that many pins needs short names. A plan also gets `ERR too_large` if `PLAN flight ` and SHOW's wording of it would take more, so that it can be resent as it's shown. A fetch may take 100 instructions and 300 seconds.

## When spare trays go off
1. Choose a label that the flight hasn't had, and send `SCRAP flight AS label`.
2. Resend it, with the same label, until the reply is `OK`.
3. Throw away what it lists, once, taking each meal's oldest trays.

A meal that would have come from one of those trays is then built `NEW`, and trays that reach the rack afterwards are reused as usual. SCRAP needs no revision, and leaves the plan, the carts and other flights as they are.

**If the reply begins `OK n LEFT k`, the line must replace each of those k old trays with a fresh one before it confirms the instruction that takes it.** SCRAP leaves any tray that a sent instruction needs, since an instruction can't be changed once it's fetched. `RACK flight` shows which meals were left, and the `SPARE` instructions in `SENT flight` show where they're going. Look in those slots too, in case a tray is already there.

The reply is saved with the scrap, even if it's `OK 0`. Until the flight is closed, the same label from any planner gets that reply and changes nothing. A flight may have 100 labels, and a SCRAP with a 101st gets `ERR full` and scraps nothing. SCRAP still works without a label, but if that reply is lost, nothing can say which trays it scrapped. Don't go by RACK, which leaves out unconfirmed work and any SCRAP that's still being saved.

## When a line breaks down
A line keeps its unconfirmed instructions, and their flights wait for them, even if they're moved to another line. `SENT flight` shows which line holds them, whether or not it still has a token.

To recover, sign another terminal in as that line. If it needs a new token, put one in `LINE_TOKENS` under the same name, and restart the server. That terminal then finishes those instructions, and confirms them in sequence. Check the carts first, since one may have been carried out and never confirmed. `FETCH 1` shows the next, which may be for another of the line's flights. Once none is left it fetches new work, so move all the line's flights first if it's to get no more.

A line may have several connections, but they're all shown the same work, and each gets `OK` for confirming it. **Only one terminal should build for a line at a time,** or a tray can be built twice.

## Memory
Set the server's memory with `STET_MEMORY`, as in `STET_MEMORY=2G`, and give it at least 32M. Otherwise it takes the container's limit, or the machine's. Open flights are kept there, each with room for all its trays and labels, so that lines can finish every flight that's accepted. A flight counts as 8 KB, plus 300 to 370 bytes for each tray, and half that for each cart, meal count and pin. Names over 16 letters take the most.

**A plan that there's no room for gets `ERR full`, and changes nothing.** Close the flights that are ready, or restart with more memory, and send it again.
- A new flight is refused if the open flights would count for over two thirds of the memory. So 100M holds about 500 flights of 420 meals, or 85 of the largest, and 5,000 of those need 6G.
- It's also refused if the memory that's really in use, with the room that's kept, would pass 63%. That includes about 60 bytes for each flight that was ever closed.
- A revision is refused only if it needs more room than the flight had, and that would pass 67%. So a retry or a cancellation still works.

Lines get `ERR down` and no new work once 75% is in use. Plans don't cause that, but lowering the limit can, and so can data from a release that didn't keep this room. Restart with more memory until enough flights are closed.

## Backing up or moving the data
**Stop the server cleanly, and copy the whole data folder.** To stop it, send SIGTERM and wait for it to exit with 0. Let the copy finish before you start a server on either folder.

**An older or partial copy can bring back scrapped trays and reuse instruction numbers.** The server may start on one without complaint, since it can't tell a file that was cut short from a crash.

## What's proved, and what's only tested
SPEC.md makes three promises, and each is proved:
1. **An instruction that was sent to a line is never changed or renumbered.** It stays in the line's queue until that line confirms it, and its number is never used again.
2. **Following all the instructions leaves exactly the latest requested meals in the carts.** Each cabin has its counts, each pinned meal is in its slot, and no tray is outside the layout. The instructions come to an end unless the flight is revised again.
3. **No instruction puts a tray into an occupied slot,** or asks for a tray that isn't there, so long as they're followed in order.

The proofs cover the functions that decide each request, and the rules in src/state/rules.stet, which every change to the stored data has to keep. The code that connects those to a client is mostly only tested. So it's only tested that a request is read as it was written and passed to its function, and that the reply shows what the function found.

The proofs assume that Stet's store works as its authors say, and that only this program has written the data. They can't know whether a line really did what it confirms, or whether staff threw away what SCRAP listed and replaced what it left. Spare trays are only counted by meal, so it's up to staff to tell a scrapped tray from a fresh one. No proof stops code that's added later to src/state.stet or its parts from faking a confirmation.

### Plans
It's **proved** that a flight's plan changes only by its next revision, and that a repeat of the latest is accepted. Any other plan is accepted exactly when its meals and pins fit, it's next in turn, and there's room for it, going by the server's own estimates of memory. Of a planner's requests, only PLAN, SCRAP and CLOSE can change the stored data.

It's **only tested** that a plan first has to be well formed, within the limits and for a known line, which error a plan with several faults gets, and that SHOW's wording can be resent.

### Where the trays go
It's **proved** that slots are filled in the cart order that the planner wrote, before any leftover is removed. A tray is built only if the flight has none of that meal that's spare or misplaced. A revision leaves a tray where it is, unless its slot is gone, another meal is pinned there, or its cabin has too many. With MIX, no pins and nothing sent, any two carts of the same cabin and size differ by at most one tray of each meal.

It's **only tested** which free slot a meal gets, which surplus tray goes and which leftover is removed first. That includes how MIX treats unequal carts, pins and sent trays, and that dropping a pin or changing MIX causes no work once everything is sent.

### Lines
It's **proved** that each instruction joins its line's queue exactly once and in order, and that two lines never hold unconfirmed work for the same flight. Only a line's own `FETCH n` adds to its queue, which it fills to n and no further, unless its flights have no more or are waiting for another line. A line can confirm its next instruction, but can't skip one or confirm one that wasn't sent.

It's **only tested** that earlier departures go first, that QUEUE shows what a line will get, and that a line can wait for work.

### Following and closing a flight
It's **proved** that SENT finds exactly a flight's unconfirmed instructions, and LOADED exactly what its confirmed ones leave in the carts, each in the order given above. RACK finds exactly what they leave on the rack, less what was scrapped. A flight is `ready`, and can be closed, exactly when all its instructions are sent and confirmed. It's never forgotten before then, and once closed it stays closed.

### Scrapping
It's **proved** that only SCRAP scraps trays, and that it changes no plan, cart, queue or other flight's rack. It leaves the fewest trays that the unconfirmed instructions need, and writes off the rest. No instruction needs a scrapped tray. A label scraps once at most, and gets the same reply for as long as its flight is open. A new one is refused only if the flight has 100.

It's **only tested** that SCRAP's reply is worded rightly, including its `LEFT`, and that RACK and SCRAP list the meals by name.

### Running the server
It's **only tested** that what was sent, scrapped or acknowledged survives a crash, a power failure or a full disk, that simultaneous requests take turns, and that a copy of a stopped server's folder works. That enough memory is kept for the lines is only tested too. So are signing in, the limits on wrong tokens and on connections, the refusal to start with a short or shared token, and that no token is printed.

Three proved rules are also **checked before every save:** no unconfirmed instruction is changed or renumbered, one leaves its queue only by its own confirmation, and an open flight's labels keep their replies.

### Running the checks
`stet prove --thorough` checks the proofs, and `stet test --thorough --scripts` runs the tests. Besides each module's own tests, there are these:
- src/scenes/ runs the whole server on a simulated network, disk and clock, with a file for each topic. One of them plays this page's examples.
- src/kitchen.tests plays random revisions and SCRAPs against a kitchen that follows the instructions' text, and src/slot_model.tests compares each meal's slot with a slow model.
- The scripts in test/ run the built server. They take the largest flight through it, fill its memory and its connections, and copy its data.
- slow/crowded.sh fills the memory with random flights, revisions and labels. It takes minutes, so run it by hand.
