// A flight's spare rack, and scrapping its trays.
import server/scenarios { power_loss, start }
import ../helpers { plan }
import ./support {
  expect_empty_rack, listing, north, north_finishes, north_finishes_plan, planner, stock_rack,
  stock_rack_but_one, trays_in, with_server,
}

with scenarios

const one_beef = "OK 1\nbeef 1"

// ## RACK

test "a revision puts no tray on the rack until the line has taken it out" {
  with_server(() => {
    north_finishes_plan(plan(1, "y:veg:1 y:beef:3 y:KSML:1", carts: "A:y:5"))
    expect_empty_rack("BA1")

    expect planner(plan(2, "y:beef:1", carts: "A:y:5")) == "OK"
    expect planner("RACK BA1") == "OK 0"
    _ = north_finishes()
    expect planner("RACK BA1") == listing(["KSML 1", "beef 2", "veg 1"])
  })
}

test "RACK lists the spare trays by name, going by confirmed instructions alone" {
  with_server(() => {
    north_finishes_plan(plan(1, "y:veg:2 y:b9:1 y:b10:1"))
    expect planner(plan(2, "y:Veg:1")) == "OK"
    expect north("FETCH 9").starts_with("OK 4\n5 BA1 SWAP A:1 veg Veg NEW")
    expect planner("RACK BA1") == "OK 0"
    expect north("CONFIRM 5") == "OK" and planner("RACK BA1") == listing(["veg 1"])
    _ = north_finishes()

    expect planner(plan(3, "y:b9:1")) == "OK"
    expect north("FETCH 9") == listing(["9 BA1 SWAP A:1 Veg b9 SPARE"])
    expect planner("RACK BA1") == listing(["b10 1", "b9 1", "veg 2"])
    expect north("CONFIRM 9") == "OK"
    expect planner("RACK BA1") == listing(["Veg 1", "b10 1", "veg 2"])
  })
}

test "closing a flight takes away its rack, and no other flight's" {
  with_server(() => {
    stock_rack("y:beef:1")
    north_finishes_plan(plan(1, "y:veg:1", flight: "BA2"))
    north_finishes_plan(plan(2, "", flight: "BA2"))
    expect planner("CLOSE BA2\nRACK BA2\nSCRAP BA2") == "OK\nERR closed\nERR closed"
    expect planner("RACK BA1") == one_beef
  })
}

// ## SCRAP

test "scrapped trays are built again, even after a restart, and those in the carts stay" {
  with_server(() => {
    carts = "A:y:5"
    north_finishes_plan(plan(1, "y:veg:1 y:beef:3 y:KSML:1", carts: carts))
    north_finishes_plan(plan(2, "y:beef:1", carts: carts))
    expect planner(plan(3, "y:beef:2 y:veg:1", carts: carts)) == "OK"
    expect planner("QUEUE BA1") == listing(["ADD A:1 beef SPARE", "ADD A:3 veg SPARE"])
    expect planner("SCRAP BA1") == listing(["KSML 1", "beef 2", "veg 1"])

    start([])
    expect_empty_rack("BA1")
    expect planner("LOADED BA1") == listing(["A:2 beef"])
    expect north_finishes() == ["10 BA1 ADD A:1 beef NEW", "11 BA1 ADD A:3 veg NEW"]
  })
}

test "a tray that reaches the rack after a SCRAP is reused" {
  with_server(() => {
    stock_rack_but_one()
    expect planner("SCRAP BA1") == one_beef
    expect north("CONFIRM 4") == "OK" and planner("RACK BA1") == one_beef
    expect planner(plan(3, "y:beef:2")) == "OK"
    expect planner("QUEUE BA1") == listing(["ADD A:1 beef SPARE", "ADD A:2 beef NEW"])
  })
}

test "SCRAP leaves its flight ready, and another flight's rack as it was" {
  with_server(() => {
    stock_rack("y:beef:1")
    north_finishes_plan(plan(1, "y:veg:1", flight: "BA2"))
    expect planner(plan(2, "y:beef:1", flight: "BA2")) == "OK"
    expect north_finishes() == ["4 BA2 SWAP A:1 veg beef NEW"]

    expect planner("SCRAP BA2") == listing(["veg 1"])
    expect planner("STATUS BA2") == "OK 2 ready" and planner("RACK BA1") == one_beef
  })
}

test "a SCRAP that names a meal, or comes from a line, is refused and scraps nothing" {
  with_server(() => {
    stock_rack("y:beef:1")
    expect planner("SCRAP BA1 beef") == "ERR bad" and north("SCRAP BA1") == "ERR unknown"
    expect planner("RACK BA1") == one_beef
  })
}

// ## Trays that SCRAP leaves

test "SCRAP leaves a tray that a sent instruction needs, even if it's to be put back" {
  with_server(() => {
    stock_rack()
    expect planner(plan(3, "y:beef:1")) == "OK" and north("FETCH 9").starts_with("OK 1")
    expect planner(plan(4, "")) == "OK"
    sent = listing(["5 BA1 ADD A:1 beef SPARE", "6 BA1 REMOVE A:1 beef"])
    expect north("FETCH 9") == sent
    expect planner("SCRAP BA1") == "OK 1 LEFT 1\nbeef 1"

    start([])
    expect planner("SCRAP BA1") == "OK 0 LEFT 1" and planner("RACK BA1") == listing(["beef 1"])
    expect north("FETCH 9") == sent
    expect north("CONFIRM 5") == "OK"
    expect_empty_rack("BA1")
    expect north("CONFIRM 6") == "OK" and planner("SCRAP BA1") == listing(["beef 1"])
  })
}

test "SCRAP leaves no tray for a sent instruction that an earlier one will supply" {
  with_server(() => {
    stock_rack()
    north_finishes_plan(plan(3, "y:beef:1"))
    expect planner(plan(4, "")) == "OK" and north("FETCH 9").starts_with("OK 1")
    expect planner(plan(5, "y:beef:2")) == "OK"
    sent: List<Text> = ["6 BA1 REMOVE A:1 beef", "7 BA1 ADD A:1 beef SPARE"]
    expect north("FETCH 2") == listing(sent)
    expect planner("SCRAP BA1") == listing(["beef 1"])
    expect north_finishes() == sent + ["8 BA1 ADD A:2 beef NEW"]
    expect_empty_rack("BA1")
  })
}

test "SCRAP says so when it leaves the whole rack" {
  with_server(() => {
    stock_rack()
    expect planner(plan(3, "y:beef:2")) == "OK"
    expect north("FETCH 2") == listing(["5 BA1 ADD A:1 beef SPARE", "6 BA1 ADD A:2 beef SPARE"])
    expect planner("SCRAP BA1") == "OK 0 LEFT 2"
  })
}

// ## Labels

test "a label's reply still counts the trays that it left once they're loaded" {
  with_server(() => {
    stock_rack("y:beef:3 y:veg:1")
    expect planner(plan(3, "y:beef:2 y:veg:1")) == "OK"
    expect north("FETCH 3") == listing([
      "9 BA1 ADD A:1 beef SPARE",
      "10 BA1 ADD A:2 beef SPARE",
      "11 BA1 ADD A:3 veg SPARE",
    ])
    expect planner("SCRAP BA1 AS a") == "OK 1 LEFT 3\nbeef 1"
    expect planner("SCRAP BA1") == "OK 0 LEFT 3"

    _ = north_finishes()
    expect planner("SCRAP BA1") == "OK 0" and planner("SCRAP BA1 AS a") == "OK 1 LEFT 3\nbeef 1"
  })
}

test "after a crash, a label gets its first reply again, even if that was OK 0" {
  with_server(() => {
    north_finishes_plan(plan(1, "y:beef:2"))
    expect planner(plan(2, "")) == "OK"
    expect north("FETCH 5") == listing(["3 BA1 REMOVE A:1 beef", "4 BA1 REMOVE A:2 beef"])
    expect planner("SCRAP BA1 AS early") == "OK 0"
    expect north("CONFIRM 3") == "OK" and planner("SCRAP BA1 AS a") == one_beef
    expect north("CONFIRM 4") == "OK"

    scenarios.kill()
    start([])
    expect planner("SCRAP BA1 AS a") == one_beef and planner("SCRAP BA1 AS early") == "OK 0"
    expect planner("RACK BA1") == one_beef
  })
}

test "a label scraps nothing more after a revision, but the same in capitals is a new one" {
  with_server(() => {
    stock_rack_but_one()
    expect planner("SCRAP BA1 AS a") == one_beef and north("CONFIRM 4") == "OK"
    expect planner(plan(3, "y:beef:1")) == "OK"

    expect planner("SCRAP BA1 AS a") == one_beef
    expect planner("QUEUE BA1") == listing(["ADD A:1 beef SPARE"])
    expect planner("SCRAP BA1 AS A") == one_beef
    expect planner("QUEUE BA1") == listing(["ADD A:1 beef NEW"])
    expect north_finishes() == ["5 BA1 ADD A:1 beef NEW"]
  })
}

test "a label belongs to one flight, and lasts until that flight is closed" {
  with_server(() => {
    stock_rack("y:beef:1")
    expect planner(plan(1, "", flight: "BA2")) == "OK"
    expect planner("SCRAP BA2 AS a") == "OK 0" and planner("SCRAP BA1 AS a") == one_beef
    expect planner("SCRAP BA3 AS a") == "ERR missing"

    expect planner("CLOSE BA2\nSCRAP BA2 AS a") == "OK\nERR closed"
    expect planner("SCRAP BA1 AS a") == one_beef
  })
}

test "a flight's 101st label gets ERR full, even after a restart, and no other SCRAP does" {
  with_server(() => {
    north_finishes_plan(plan(1, "y:beef:1"))
    for number in 1..=100 {
      expect planner("SCRAP BA1 AS n{number}") == "OK 0"
      if number == 2 {
        scenarios.kill()
        start([])
      }
    }

    north_finishes_plan(plan(2, ""))
    expect planner("SCRAP BA1 AS n101") == "ERR full" and planner("SCRAP BA1 AS n100") == "OK 0"
    expect planner("RACK BA1") == one_beef and planner("SCRAP BA1") == one_beef
    expect planner(plan(1, "", flight: "BA2")) == "OK" and planner("SCRAP BA2 AS n101") == "OK 0"
  })
}

test "a missing or malformed label is bad, even if the flight is missing or closed" {
  with_server(() => {
    expect planner(plan(1, "")) == "OK"
    for words in ["AS", "a", "AS a b", "as a", "AS {"a".repeat(33)}"] {
      expect planner("SCRAP BA1 {words}") == "ERR bad"
    }

    expect planner("SCRAP BA2 AS a!") == "ERR bad"
    expect planner("CLOSE BA1\nSCRAP BA1 AS a!") == "OK\nERR bad"
  })
}

// ## Drawn work

type Few = Int where 0 <= it <= 2

// A revision of BA1, and how much of its work north then fetches and confirms.
data Round { beef: Few, veg: Few, fetched: Few, confirmed: Few }

// Plays the rounds from a rack with two trays each of beef and veg, calling `after` with each one's
// position.
fn play(rounds: [Round], after: fn(Int)) {
  stock_rack("y:beef:2 y:veg:2")
  for at, round in rounds {
    expect planner(plan(at + 3, "y:beef:{round.beef} y:veg:{round.veg}")) == "OK"
    jobs = north("FETCH {1 + 2 * round.fetched}")
    for job in jobs.lines()[1..].first_items(round.confirmed) {
      expect north("CONFIRM {job.cut(' ').0}") == "OK"
    }

    after(at)
  }
}

// Sends a SCRAP for BA1. Its reply has to account for each tray on the rack, as listed or left.
fn scrap_and_check(request: Str) -> Text {
  before = trays_in(planner("RACK BA1"))
  reply = planner(request)
  left = trays_in(planner("RACK BA1"))
  expect (trays_in(reply) + left).sorted() == before

  lines = reply.lines()
  expect lines[0] == "OK {lines.size - 1}" + if left.is_empty() { "" } else { " LEFT {left.size}" }
  reply
}

test "SCRAP's reply accounts for every tray that RACK showed" (rounds: [Round; 4]) {
  with_server(() => play(rounds, _ => _ = scrap_and_check("SCRAP BA1")))
}

test "a label scraps once and keeps its reply, whatever comes between" (
  rounds: [Round; 4],
  labels: [Few; 4],
  interludes: [(Bool, Bool); 4],
) {
  with_server(() => {
    var first_replies = Map<Text, Text>()
    play(rounds, at => {
      (restarts, scraps_unlabeled) = interludes[at]
      if restarts {
        power_loss()
        start([])
      }

      request = "SCRAP BA1 AS n{labels[at]}"
      if not first_replies.has(request) { first_replies[request] = scrap_and_check(request) }

      view = planner("RACK BA1\nQUEUE BA1")
      for repeat, reply in first_replies { expect planner(repeat) == reply }
      expect planner("RACK BA1\nQUEUE BA1") == view
      if scraps_unlabeled { _ = scrap_and_check("SCRAP BA1") }
    })
  })
}
