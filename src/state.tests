import ./helpers { parsed_plan }
import ./lines { Job }
import ./replies

// Submits the flight's next revision, with one cart of four slots.
fn State.plan(edit self, id: FlightId, line: Str, hour: Int, meals: Str) {
  revision = (@flights.get(id)?.plan.revision else 0) + 1
  request = helpers.plan(revision, meals, line: line, departure: "2027-01-08T{hour}:00:00Z")
  @submit_plan(id, parsed_plan(request), reading: none)
}

fn State.fetch(edit self, name: LineName, window: Size) -> List<Text> {
  @top_up(name, window)
  replies.unconfirmed_jobs(@line(name), window)
}

// ## Sending and confirming

test "a revision rewrites unsent work, and follows up on what was sent" {
  var state = State {}
  state.plan("BA1", "north", 14, "y:beef:4")
  sent = state.fetch("north", 2)
  expect sent == ["1 BA1 ADD A:1 beef NEW", "2 BA1 ADD A:2 beef NEW"]

  state.plan("BA1", "north", 14, "y:beef:1 y:veg:2")
  expect state.fetch("north", 9) == sent + ["3 BA1 SWAP A:2 beef veg NEW", "4 BA1 ADD A:3 veg NEW"]
}

test "a line works on its own flights, by departure and then by name" {
  var state = State {}
  state.plan("late", "north", 18, "y:veg:2")
  expect state.fetch("north", 1) == ["1 late ADD A:1 veg NEW"]

  state.plan("elsewhere", "north2", 10, "y:veg:1")
  for id in ["tie-b", "tie-a"] { state.plan(id, "north", 12, "y:veg:1") }
  expect state.fetch("north", 9)[1..]
    == ["2 tie-a ADD A:1 veg NEW", "3 tie-b ADD A:1 veg NEW", "4 late ADD A:2 veg NEW"]
  expect state.fetch("north2", 9) == ["1 elsewhere ADD A:1 veg NEW"]
}

test "instructions are confirmed in sequence, and again without harm" {
  var state = State {}
  state.plan("BA1", "north", 14, "y:veg:3")
  expect state.confirm("north", 1) fails :unsent
  _ = state.fetch("north", 2)
  expect state.confirm("north", 2) fails :sequence
  for number in [1, 1, 2, 1] { state.confirm("north", number) }
  expect state.fetch("north", 9) == ["3 BA1 ADD A:3 veg NEW"]
}

test "a flight that changes lines waits until the first line has confirmed its part" {
  var state = State {}
  state.plan("BA1", "north", 14, "y:veg:2")
  state.plan("BA2", "south", 18, "y:veg:1")
  sent = state.fetch("north", 1)

  state.plan("BA1", "south", 14, "y:beef:1")
  expect state.fetch("north", 9) == sent
  expect state.fetch("south", 9) == ["1 BA2 ADD A:1 veg NEW"]

  state.confirm("north", 1)
  expect state.fetch("south", 9)[1..] == ["2 BA1 SWAP A:1 veg beef NEW"]
}

// ## Room for a plan

test "there's a limit on open flights, which doesn't stop a revision" {
  var state = State {}
  for i in 0..5_000 { state.plan("F{i}", "north", 14, "") }
  expect state.plan("extra", "north", 14, "") fails :full
  expect state.plan("extra", "north", 14, "PINS Z:1:veg") fails :full
  state.plan("F0", "north", 14, "y:veg:1")
}

// Submits a plan with that many meals, and keeps the change only if it succeeds, as the store does.
fn State.fits(edit self, id: FlightId, revision: Int, meals: Int, reading: memory.Reading) -> Bool {
  plan = parsed_plan(helpers.plan(revision, "y:veg:{meals}", carts: "A:y:2000"))
  var draft = copy self
  draft.submit_plan(id, plan, reading) catch reason {
    expect reason == :full
    return false
  }

  self = draft
  true
}

// Plans that arrive at the same time all have the same reading.
test "new flights run out of memory before revisions do, and a smaller plan always fits" {
  reading = memory.Reading { limit: 1_000_000, used_outside_flights: each(0, 300_000) }
  var state = State {}, opened = 0
  while state.fits("F{opened}", 1, 100, reading) { opened += 1 }
  expect opened == if reading.used_outside_flights == 0 { 16 } else { 8 }
  expect state.fits("F0", 2, 200, reading) and not state.fits("F0", 3, 400, reading)
  expect state.memory_needed() + reading.used_outside_flights <= 670_000

  no_room = memory.Reading { limit: 1_000_000, used_outside_flights: 1_000_000 }
  expect not state.fits("F0", 3, 201, no_room)
  for (revision, meals) in [(2, 200), (3, 200), (4, 199), (5, 0)] {
    expect state.fits("F0", revision, meals, no_room)
  }
}

test "the memory that a plan reserves covers all that a line and SCRAP then add" (
  counts: [(u8, u8); 4],
) {
  var state = State {}
  for at, (beef, veg) in counts {
    state.plan("F", "north", 14, "y:beef:{beef % 3} y:{"v".repeat(32)}:{veg % 3}")
    needed = state.memory_needed()
    while state.has_work_for("north") {
      state.top_up("north", 1)
      state.confirm("north", state.line("north").last_sent())
      if at == 2 { _ = state.scrap("F") }
      expect state.memory_held() < state.memory_needed() <= needed
    }
  }
}

// ## Closing

test "closing a flight forgets its labels, and no other flight's" {
  var state = State {}
  for id in ["F", "F1"] {
    state.plan(id, "north", 14, "")
    for label in ["a", "b"] { _ = state.scrap_once(id, label) }
  }

  state.close_flight("F", Moment.epoch())
  expect state.scrap_replies.all().keys() == [("F1", "a"), ("F1", "b")]
}

// ## The store's rules

test "the store refuses to change or forget an open flight's label" {
  var before = State {}, tx = saved_state.fake_tx("", Moment.epoch())
  before.plan("F", "north", 14, "")
  _ = before.scrap_once("F", "a")
  var after = copy before
  after.scrap_replies.remove(("F", "a"))
  if each(false, true) { after.scrap_replies.put(("F", "a"), "OK 0 LEFT 1") }
  saved_state.run_rules(before, after, edit tx)
  expect tx.broken_rule is not none
}

// A line that was sent a job for each of these flights, and has confirmed the first few.
fn line_with(ids: [FlightId], confirmed: Size) -> Line {
  var line = Line.new()
  for flight in ids {
    line.send(Job { flight, instruction: :remove(plans.Slot { cart: "A", number: 1 }, "veg") })
  }

  for number in 1..=confirmed { line.confirm(number) }
  line
}

// `receipt` is the number in the line's latest CONFIRM.
fn rules_allow(was: Line, now: Line?, receipt: Int? = none) -> Bool {
  var before = State {}, tx = saved_state.fake_tx("", Moment.epoch())
  before.lines.put("north", was)
  var after = copy before
  if now is some(line) { after.lines.put("north", line) } else { after.lines.remove("north") }
  if receipt is some(number) { after.receipts.put("north", number) }
  saved_state.run_rules(before, after, edit tx)
  tx.broken_rule is none
}

test "the store refuses to change, drop or renumber a sent instruction" {
  was = line_with(["a", "b", "c"], 1)
  expect rules_allow(was, line_with(["a", "b", "c", "d"], 2), receipt: 2)
  expect not rules_allow(was, line_with(["a", "b", "x"], 1))
  expect not rules_allow(was, line_with(["a", "b"], 1))
  expect not rules_allow(was, line_with(["a", "x", "b", "c"], 2), receipt: 2)
  expect not rules_allow(was, line_with(["a", "b", "c"], 0))
  expect not rules_allow(was, none)
}

test "the store lets a line forget only its next instruction, and only on a CONFIRM of that one" {
  ids: List<FlightId> = ["a", "b", "c"]
  (confirmed, receipt) = (each(2, 3), each(none, some(1), some(2), some(3)))
  expect rules_allow(line_with(ids, 1), line_with(ids, confirmed), receipt)
    == (confirmed == 2 and receipt == 2)
}
