// Opening and revising a flight, and reading its plan back.
import runtime
import server/scenarios { power_loss, start }
import ../helpers { plan }
import ./support { north, planner, send, token_of, with_server }

with scenarios

// ## Revisions

test "revisions count up from 1, and the latest can be sent again, even after a power failure" {
  with_server(() => {
    expect planner(plan(2, "y:veg:1")) == "ERR stale"
    expect planner(plan(1, "y:veg:1")) == "OK"
    expect planner(plan(3, "y:veg:2")) == "ERR stale"
    expect planner(plan(2, "y:veg:2")) == "OK"

    power_loss()
    start([])
    expect planner(plan(1, "y:veg:1")) == "ERR stale"
    expect planner(plan(2, "y:veg:3")) == "ERR stale"
    expect planner(plan(2, "y:veg:2")) == "OK"
  })
}

test "the same revision in another order isn't taken for a retry" {
  with_server(() => {
    expect planner(plan(1, "y:veg:1 y:beef:1")) == "OK"
    expect planner(plan(1, "y:beef:1 y:veg:1")) == "ERR stale"
  })
}

test "a revision rewrites the unsent work, unless its meals don't fit" {
  with_server(() => {
    expect planner(plan(1, "y:veg:1 y:beef:1")) == "OK"
    expect planner(plan(2, "y:fish:1")) == "OK"
    expect planner(plan(3, "y:fish:5")) == "ERR overfull"
    expect planner("QUEUE BA1") == "OK 1\nADD A:1 fish NEW"
  })
}

// ## A plan's line

test "a plan for a line that has no token is refused" {
  with_server(() => {
    expect planner(plan(1, "y:veg:1", line: "nroth")) == "ERR no_line"
    expect planner(plan(1, "y:veg:1")) == "OK"
  })
}

test "once a line's token is withdrawn, its flight stays queued, but the plan can't be resent" {
  with_server(() => {
    expect planner(plan(1, "y:beef:1")) == "OK"
    start([`LINE_TOKENS={}`])
    expect send("north", "LINE {token_of("north")}\n") == "ERR denied\n"
    expect planner("STATUS BA1") == "OK 1 queued"
    expect planner(plan(1, "y:beef:1")) == "ERR no_line"
  })
}

// ## The order of errors

test "a plan's parts are judged from left to right, then its line, and then its revision" {
  with_server(() => {
    expect planner(plan(2, "x", line: "west", carts: "A:y:1 A:y:1")) == "ERR duplicate"
    expect planner(plan(2, "", line: "west", carts: "x A:y:1 A:y:1")) == "ERR bad"
    expect planner(plan(2, "", line: "west", carts: "x ".repeat(101))) == "ERR too_large"
    expect planner(plan(2, "y:beef:2", line: "west", carts: "A:y:1")) == "ERR no_line"
    expect planner(plan(2, "y:beef:2", carts: "A:y:1")) == "ERR stale"
  })
}

// ## Reading a plan back

test "a planner can read back the flights, a plan and its unsent work" {
  with_server(() => {
    expect planner("FLIGHTS") == "OK 0"
    expect planner(each("SHOW BA1", "QUEUE BA1")) == "ERR missing"

    expect planner(plan(1, "y:veg:1 y:beef:1")) == "OK"
    expect planner("FLIGHTS") == "OK 1\nBA1"
    expect planner("SHOW BA1")
      == "OK 1 north 2027-01-08T14:00:00.000Z CARTS A:y:4 MEALS y:veg:1 y:beef:1"
    expect planner("QUEUE BA1") == "OK 2\nADD A:1 veg NEW\nADD A:2 beef NEW"
  })
}

test "CARTS lists where each meal is to be, in loading order" {
  with_server(() => {
    expect planner(plan(1, "y:beef:2 y:veg:1")) == "OK"
    expect north("FETCH 9").starts_with("OK 3")
    expect planner(plan(2, "y:veg:1 y:fish:1")) == "OK"
    expect planner("CARTS BA1") == "OK 2\nA:1 fish\nA:3 veg"
  })
}

// ## The length of SHOW's wording

// With a flight's name of 12 letters, this takes 16,380 bytes, and SHOW's wording of it just fits.
fn long_plan(flight: Str, line: Str = "north", last_pinned_slot: Str = "233") -> Text {
  (c, m, z) = ("c".repeat(32), "m".repeat(32), "z".repeat(32))
  pins = List.filled_by(232, at => "{c}:{at + 1}:{m}").join(" ")
  meals = "Y:{m}:500 Y:{z}:0 PINS {pins} {c}:{last_pinned_slot}:{m}"
  plan(1, meals, flight, line, carts: "{c}:Y:500")
}

test "a plan is too large if SHOW's wording of it couldn't be resent" {
  (fits, too_large) = ("f".repeat(12), "f".repeat(13))
  with_server(() => {
    expect long_plan(fits).size == 16_380 and planner(long_plan(fits)) == "OK"
    shown = planner("SHOW {fits}")
    expect planner("PLAN {fits} {shown.trim_prefix("OK ")}{each("", "\r")}") == "OK"

    expect planner("{long_plan(too_large)}\nSHOW {too_large}") == "ERR too_large\nERR missing"
  })
}

test "the length of SHOW's wording is tested after a plan's parts, and before its line" {
  flight = "f".repeat(13)
  with_server(() => {
    expect planner(long_plan(flight, line: "nroth")) == "ERR too_large"
    expect planner(long_plan(flight, last_pinned_slot: "232")) == "ERR duplicate"
    expect planner(long_plan(flight, last_pinned_slot: "23x")) == "ERR bad"
  })
}

// The ways to write a departure make SHOW's wording longer, shorter or the same.
table Spelling | text: Str {
  seconds      | "2027-01-08T14:00:00Z"
  tenths       | "2027-01-08T14:00:00.1Z"
  milliseconds | "2027-01-08T14:00:00.123Z"
  fraction     | "2027-01-08T14:00:00.1234Z"
  nanoseconds  | "2027-01-08T14:00:00.123456789Z"
  offset       | "2027-01-08T14:00:00+05:30"
}

type Zeros = Int where 0 <= it <= 2
type Slack = Int where 0 <= it <= 8

test "near the limit, a plan is accepted just if it can be resent as SHOW gives it" (
  spelling: Spelling,
  is_mixed: Bool,
  zeros: Zeros,
  slack: Slack,
) {
  (c, m) = ("c".repeat(32), "m".repeat(32))
  pins = List.filled_by(233, at => "{c}:{at + 1}:{m}").join(" ")
  mix = if is_mixed { " MIX" } else { "" }

  // This is worded by hand, since `plan` can't give a revision leading zeros.
  lists = "CARTS {c}:Y:233 MEALS Y:{m}:233 Y:{"z".repeat(20)}:0 PINS {pins}{mix}"
  words = "{"0".repeat(zeros)}1 north {spelling.text} {lists}"

  // The flight's name brings the request to within `slack` bytes of the limit.
  id = "f".repeat(16_384 - slack - "PLAN  {words}".size)
  with_server(() => {
    expect planner("PLAN F {words}") == "OK"
    resent = "PLAN {id} {planner("SHOW F").trim_prefix("OK ")}"
    if planner("PLAN {id} {words}") == "OK" {
      expect planner(resent) == "OK"
    } else {
      expect planner(resent) == "ERR too_long" and planner("PLAN {id} {words}") == "ERR too_large"
    }
  })
}

// ## Memory

test "a plan that there's no memory for gets ERR full after any other error, and changes nothing" {
  with_server(() => {
    expect planner(plan(1, "y:beef:1")) == "OK"
    before = planner("FLIGHTS\nSHOW BA1")
    runtime.simulate_memory_shortage(true)
    for request in [plan(2, "y:beef:2"), plan(1, "y:beef:1", flight: "BA2")] {
      expect planner("{request}\nFLIGHTS\nSHOW BA1") == "ERR full\n{before}"
    }

    expect planner(plan(2, "y:beef:2 PINS A:1:veg")) == "ERR overpinned"
    expect planner(plan(1, "y:beef:1")) == "OK"
  })
}
