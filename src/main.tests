// These tests run the real main on a simulated network, disk and clock.
import runtime
import server/scenarios { power_loss, start }
import ./helpers { plan }
import ./scenes/support { departure, listing, north, north_finishes, planner, south, with_server }

with scenarios

test "revisions count up from 1, and the latest can be sent again, even after a power failure" {
  with_server(() => {
    expect planner(plan(2, "y:veg:1")) == "ERR stale"
    expect planner(plan(1, "y:veg:1")) == "OK"
    expect planner(plan(3, "y:veg:2")) == "ERR stale"
    expect planner(plan(2, "y:veg:2")) == "OK"

    power_loss()
    start([])
    expect planner(plan(1, "y:veg:1")) == "ERR stale"
    expect planner(plan(2, "y:veg:3")) == "ERR stale"
    expect planner(plan(2, "y:veg:2")) == "OK"
  })
}

test "the same revision in another order isn't taken for a retry" {
  with_server(() => {
    expect planner(plan(1, "y:veg:1 y:beef:1")) == "OK"
    expect planner(plan(1, "y:beef:1 y:veg:1")) == "ERR stale"
  })
}

test "a line that isn't a command closes the connection, and the lines after it aren't run" {
  with_server(() => {
    expect planner("HELLO\n{plan(1, "y:veg:1")}") == "ERR unknown"
    expect planner("PLAN {"x".repeat(20_000)}\n{plan(1, "y:veg:1")}") == "ERR too_long"
    expect planner("PLAN\n{plan(1, "y:veg:2")}") == "ERR bad\nOK"
  })
}

test "a planner can read back the flights, a plan and its unsent work" {
  with_server(() => {
    expect planner("FLIGHTS") == "OK 0"
    expect planner(each("SHOW BA1", "QUEUE BA1")) == "ERR missing"

    expect planner(plan(1, "y:veg:1 y:beef:1")) == "OK"
    expect planner("FLIGHTS") == "OK 1\nBA1"
    expect planner("SHOW BA1")
      == "OK 1 north 2027-01-08T14:00:00.000Z CARTS A:y:4 MEALS y:veg:1 y:beef:1"
    expect planner("QUEUE BA1") == "OK 2\nADD A:1 veg NEW\nADD A:2 beef NEW"
  })
}

test "a revision rewrites the unsent work, unless its meals don't fit" {
  with_server(() => {
    expect planner(plan(1, "y:veg:1 y:beef:1")) == "OK"
    expect planner(plan(2, "y:fish:1")) == "OK"
    expect planner(plan(3, "y:fish:5")) == "ERR overfull"
    expect planner("QUEUE BA1") == "OK 1\nADD A:1 fish NEW"
  })
}

test "planners and lines can't use each other's commands, or a line another's work" {
  with_server(() => {
    expect north(plan(1, "y:veg:1")) == "ERR unknown"
    expect planner(plan(1, "y:veg:1").replace("north", "nroth")) == "ERR no_line"
    expect planner(plan(1, "y:veg:1")) == "OK"
    expect planner("FETCH 1") == "ERR unknown"
    expect south("FETCH 1") == "OK 0"
    expect north("FETCH 1") == "OK 1\n1 BA1 ADD A:1 veg NEW"
    expect south("CONFIRM 1") == "ERR unsent"
  })
}

test "CARTS lists where each meal is to be, in loading order" {
  with_server(() => {
    expect planner(plan(1, "y:beef:2 y:veg:1")) == "OK"
    expect north("FETCH 9").starts_with("OK 3")
    expect planner(plan(2, "y:veg:1 y:fish:1")) == "OK"
    expect planner("CARTS BA1") == "OK 2\nA:1 fish\nA:3 veg"
  })
}

test "the listings of a flight give the same errors" {
  command = each("CARTS", "SENT", "LOADED", "RACK", "SCRAP")
  with_server(() => {
    expect planner("{command} BA1") == "ERR missing"
    for rest in ["", " BA1 BA2", " B:1"] { expect planner("{command}{rest}") == "ERR bad" }

    expect planner(plan(1, "")) == "OK"
    expect north("{command} BA1") == "ERR unknown"
    expect planner("CLOSE BA1\n{command} BA1") == "OK\nERR closed"
  })
}

test "MIX spreads the meals, and sent trays move only for a pin or because there are too many" {
  with_server(() => {
    f = "north {departure} CARTS A:Y:4 B:Y:4 MEALS"
    expect planner("PLAN F 1 {f} Y:beef:4 Y:veg:3 MIX") == "OK"
    trays: List<Text> = [
      "A:1 beef", "A:2 beef", "A:3 veg", "A:4 veg", "B:1 beef", "B:2 beef", "B:3 veg",
    ]
    expect planner("CARTS F") == listing(trays)
    expect north_finishes() == List.filled_by(7, at => "{at + 1} F ADD {trays[at]} NEW")

    expect planner("PLAN F 2 {f} Y:beef:2 Y:veg:4 MIX") == "OK"
    expect planner("QUEUE F") == listing(["SWAP B:2 beef veg NEW", "REMOVE A:2 beef"])
    _ = north_finishes()
    expect planner("PLAN F 3 {f} Y:beef:2 Y:veg:4") == "OK"
    expect planner("STATUS F") == "OK 3 ready"

    g = "north {departure} CARTS A:Y:2 B:Y:2 MEALS"
    expect planner("PLAN G 1 {g} Y:beef:2 Y:KSML:1") == "OK"
    sent: List<Text> = ["10 G ADD A:1 beef NEW", "11 G ADD A:2 beef NEW", "12 G ADD B:1 KSML NEW"]
    expect north("FETCH 5") == listing(sent)
    expect planner("PLAN G 2 {g} Y:beef:2 Y:KSML:1 MIX") == "OK"
    expect planner("QUEUE G") == "OK 0"
    expect planner("PLAN G 3 {g} Y:beef:2 Y:KSML:1 PINS A:1:KSML") == "OK"
    expect north("FETCH 5")
      == listing(sent + ["13 G SWAP A:1 beef KSML B:1", "14 G ADD B:1 beef SPARE"])
    _ = north_finishes()

    expect planner("PLAN G 4 {g} Y:beef:1 Y:KSML:1 PINS B:1:beef") == "OK"
    expect planner("QUEUE G") == listing(["REMOVE A:2 beef"])
    _ = north_finishes()
    expect planner("LOADED G") == listing(["A:1 KSML", "B:1 beef"])
  })
}

test "a mixed plan with unequal carts and a pin is the same after a restart" {
  with_server(() => {
    meals = "Y:beef:3 Y:veg:3 J:fish:1 J:lamb:1 PINS B:3:veg"
    request = "PLAN H 1 north {departure} CARTS A:Y:6 B:Y:3 C:J:2 E:J:2 MEALS {meals}"
    expect planner("{request} MIX") == "OK"

    start([])
    expect planner("CARTS H") == listing([
      "A:1 beef", "A:2 beef", "A:3 veg", "A:4 veg", "B:1 beef", "B:3 veg", "C:1 fish", "E:1 lamb",
    ])
    expect planner("SHOW H").ends_with("J:lamb:1 PINS B:3:veg MIX")
    expect planner("{request} MIX") == "OK"
    expect planner(request) == "ERR stale"
  })
}

test "each of eight carts offers both choices, and the special meals are where they were pinned" {
  with_server(() => {
    carts = List.filled_by(8, at => "Y{at + 1}:Y:28").join(" ")
    meals = "Y:chicken:120 Y:pasta:80 Y:KSML:2 PINS Y3:1:KSML Y6:28:KSML MIX"
    expect planner("PLAN K 1 north {departure} CARTS {carts} MEALS {meals}") == "OK"

    reply = planner("CARTS K")
    rows = reply.lines()
    for cart in 1..=8 {
      held = rows.filter(row => row.starts_with("Y{cart}:"))
      expect held.count(row => row.ends_with(" chicken")) == 15
      expect held.count(row => row.ends_with(" pasta")) == 10
    }

    expect rows.filter(row => row.ends_with(" KSML")) == ["Y3:1 KSML", "Y6:28 KSML"]
  })
}

test "a plan with a faulty pin is refused, and PINS alone is the same as none" {
  with_server(() => {
    request = "PLAN X 1 north {departure} CARTS A:Y:2 MEALS Y:beef:1"
    for (ending, error) in [
      ("PINS A:0:beef", "bad"),
      ("PINS A:1", "bad"),
      ("MIX PINS A:1:beef", "bad"),
      ("PINS A:1:beef A:1:beef", "duplicate"),
      ("PINS A:3:beef", "no_slot"),
      ("PINS A:1:veg Z:1:beef", "no_slot"),
      ("PINS A:1:beef A:2:beef", "overpinned"),
      ("PINS A:1:veg", "overpinned"),
    ] {
      expect planner("{request} {ending}") == "ERR {error}"
    }

    expect planner("SHOW X") == "ERR missing"
    expect planner("{request} PINS") == "OK"
    expect planner("SHOW X").ends_with("MEALS Y:beef:1")
    expect planner(request) == "OK"
  })
}

test "no_slot and overpinned come after the other errors, and leave an open flight as it was" {
  (pin, error) = each(("Z:1:veg", "no_slot"), ("A:1:fish", "overpinned"))
  with_server(() => {
    expect planner(plan(1, "y:veg:1 PINS A:2:veg")) == "OK"
    before = planner("SHOW BA1\nCARTS BA1")
    meals = "y:veg:1 PINS {pin}"
    expect planner(plan(2, meals).replace("north", "nroth")) == "ERR no_line"
    expect planner(plan(3, meals)) == "ERR stale"
    expect planner(plan(2, "y:veg:5 PINS {pin}")) == "ERR overfull"
    expect planner(plan(2, meals)) == "ERR {error}"
    expect planner("SHOW BA1\nCARTS BA1") == before

    expect planner("{plan(2, "")}\nCLOSE BA1\n{plan(1, meals)}") == "OK\nOK\nERR closed"
  })
}

test "a plan is too large if SHOW's wording of it couldn't be resent" {
  (c, m, z) = ("c".repeat(32), "m".repeat(32), "z".repeat(32))
  pins = List.filled_by(233, at => "{c}:{at + 1}:{m}").join(" ")
  words = "1 north {departure} CARTS {c}:Y:500 MEALS Y:{m}:500 Y:{z}:0 PINS {pins}"
  (fits, too_large) = ("f".repeat(12), "f".repeat(13))
  with_server(() => {
    expect "PLAN {fits} {words}".size == 16_380 and planner("PLAN {fits} {words}") == "OK"
    shown = planner("SHOW {fits}")
    expect planner("PLAN {fits} {shown.trim_prefix("OK ")}{each("", "\r")}") == "OK"

    request = "PLAN {too_large} {words}"
    expect planner("{request}\nSHOW {too_large}") == "ERR too_large\nERR missing"
    expect planner(request.replace("north", "nroth")) == "ERR too_large"
    expect planner(request.replace(":233:", ":232:")) == "ERR duplicate"
    expect planner(request.replace(":233:", ":23x:")) == "ERR bad"
  })
}

// The ways to write a departure make SHOW's wording longer, shorter or the same.
table Spelling | text: Str {
  seconds      | "2027-01-08T14:00:00Z"
  tenths       | "2027-01-08T14:00:00.1Z"
  milliseconds | "2027-01-08T14:00:00.123Z"
  fraction     | "2027-01-08T14:00:00.1234Z"
  nanoseconds  | "2027-01-08T14:00:00.123456789Z"
  offset       | "2027-01-08T14:00:00+05:30"
}

type Zeros = Int where 0 <= it <= 2
type Slack = Int where 0 <= it <= 8

test "near the limit, a plan is accepted just if it can be resent as SHOW gives it" (
  spelling: Spelling,
  is_mixed: Bool,
  zeros: Zeros,
  slack: Slack,
) {
  (c, m) = ("c".repeat(32), "m".repeat(32))
  pins = List.filled_by(233, at => "{c}:{at + 1}:{m}").join(" ")
  mix = if is_mixed { " MIX" } else { "" }
  lists = "CARTS {c}:Y:233 MEALS Y:{m}:233 Y:{"z".repeat(20)}:0 PINS {pins}{mix}"
  words = "{"0".repeat(zeros)}1 north {spelling.text} {lists}"

  // The flight's name brings the request to within `slack` bytes of the limit.
  id = "f".repeat(16_384 - slack - "PLAN  {words}".size)
  with_server(() => {
    expect planner("PLAN F {words}") == "OK"
    resent = "PLAN {id} {planner("SHOW F").trim_prefix("OK ")}"
    if planner("PLAN {id} {words}") == "OK" {
      expect planner(resent) == "OK"
    } else {
      expect planner(resent) == "ERR too_long" and planner("PLAN {id} {words}") == "ERR too_large"
    }
  })
}

test "pins keep their order, and last only while the revisions repeat them" {
  with_server(() => {
    meals = "y:veg:2 y:beef:1"
    expect planner(plan(1, "{meals} PINS A:4:veg A:1:beef")) == "OK"

    power_loss()
    start([])
    expect planner("SHOW BA1").ends_with("MEALS {meals} PINS A:4:veg A:1:beef")
    expect planner("CARTS BA1") == listing(["A:1 beef", "A:2 veg", "A:4 veg"])
    expect planner(plan(1, "{meals} PINS A:4:veg A:1:beef")) == "OK"
    for pins in ["A:1:beef A:4:veg", "A:4:beef A:1:veg", "A:4:veg", ""] {
      expect planner(plan(1, "{meals} PINS {pins}")) == "ERR stale"
    }

    expect planner(plan(2, meals)) == "OK"
    expect planner("SHOW BA1").ends_with("MEALS {meals}")
    expect planner("CARTS BA1") == listing(["A:1 veg", "A:2 veg", "A:3 beef"])
  })
}

test "a plan that there's no memory for gets ERR full after any other error, and changes nothing" {
  with_server(() => {
    expect planner(plan(1, "y:beef:1")) == "OK"
    before = planner("FLIGHTS\nSHOW BA1")
    runtime.simulate_memory_shortage(true)
    for request in [plan(2, "y:beef:2"), plan(1, "y:beef:1").replace("BA1", "BA2")] {
      expect planner("{request}\nFLIGHTS\nSHOW BA1") == "ERR full\n{before}"
    }

    expect planner(plan(2, "y:beef:2 PINS A:1:veg")) == "ERR overpinned"
    expect planner(plan(1, "y:beef:1")) == "OK"
  })
}
