// A flight's spare rack, and scrapping its trays.
import server/scenarios { power_loss, start }
import ../helpers { plan }
import ./support {
  departure, expect_empty_rack, listing, north, north_finishes, north_finishes_plan, planner,
  stock_rack, trays_in, with_server,
}

with scenarios

// ## RACK

test "RACK lists the spare trays by name, going by confirmed instructions alone" {
  with_server(() => {
    expect planner(plan(1, "y:veg:2 y:b9:1 y:b10:1")) == "OK"
    _ = north_finishes()
    expect planner(plan(2, "y:Veg:1")) == "OK"
    expect north("FETCH 9").starts_with("OK 4\n5 BA1 SWAP A:1 veg Veg NEW")
    expect planner("RACK BA1") == "OK 0"
    expect north("CONFIRM 5") == "OK" and planner("RACK BA1") == listing(["veg 1"])
    _ = north_finishes()

    expect planner(plan(3, "y:b9:1")) == "OK"
    expect north("FETCH 9") == listing(["9 BA1 SWAP A:1 Veg b9 SPARE"])
    expect planner("RACK BA1") == listing(["b10 1", "b9 1", "veg 2"])
    expect north("CONFIRM 9") == "OK"
    expect planner("RACK BA1") == listing(["Veg 1", "b10 1", "veg 2"])
  })
}

// ## SCRAP

test "scrapped trays are built again, and those that reach the rack later are reused" {
  with_server(() => {
    f = "north {departure} CARTS A:Y:5 MEALS"
    expect planner("PLAN F 1 {f} Y:veg:1 Y:beef:3 Y:KSML:1") == "OK"
    _ = north_finishes()
    expect_empty_rack("F")

    expect planner("PLAN F 2 {f} Y:beef:1") == "OK"
    expect planner("RACK F") == "OK 0"
    _ = north_finishes()
    spares = listing(["KSML 1", "beef 2", "veg 1"])
    expect planner("RACK F") == spares

    expect planner("PLAN F 3 {f} Y:beef:2 Y:veg:1") == "OK"
    expect planner("QUEUE F") == listing(["ADD A:1 beef SPARE", "ADD A:3 veg SPARE"])
    expect planner("SCRAP F") == spares
    start([])
    expect_empty_rack("F")
    expect planner("LOADED F") == listing(["A:2 beef"])
    expect north("FETCH 5") == listing(["10 F ADD A:1 beef NEW", "11 F ADD A:3 veg NEW"])
    _ = north_finishes()

    g = "north {departure} CARTS A:Y:2 MEALS"
    one_fish = listing(["fish 1"])
    expect planner("PLAN G 1 {g} Y:fish:2") == "OK"
    _ = north_finishes()
    expect planner("PLAN G 2 {g}") == "OK"
    expect north("FETCH 5") == listing(["14 G REMOVE A:1 fish", "15 G REMOVE A:2 fish"])
    expect north("CONFIRM 14") == "OK" and planner("SCRAP G") == one_fish
    expect north("CONFIRM 15") == "OK" and planner("RACK G") == one_fish
    expect planner("PLAN G 3 {g} Y:fish:2") == "OK"
    expect planner("QUEUE G") == listing(["ADD A:1 fish SPARE", "ADD A:2 fish NEW"])

    expect planner("PLAN F 4 {f} Y:beef:2 Y:fish:1") == "OK"
    expect north("FETCH 1") == listing(["16 F SWAP A:3 veg fish NEW"])
    expect north("CONFIRM 16") == "OK" and planner("SCRAP F") == listing(["veg 1"])
    expect planner("STATUS F") == "OK 4 ready" and planner("RACK G") == one_fish

    expect planner("CLOSE F") == "OK"
    for command in ["RACK", "SCRAP"] {
      expect planner("{command} F") == "ERR closed" and planner("{command} X") == "ERR missing"
      expect planner(command) == "ERR bad"
    }

    expect planner("SCRAP G fish") == "ERR bad" and north("SCRAP G") == "ERR unknown"
    expect planner("RACK G") == one_fish
  })
}

// ## Trays that SCRAP leaves

test "SCRAP leaves a tray that a sent instruction needs, even if it's to be put back" {
  with_server(() => {
    stock_rack()
    expect planner(plan(3, "y:beef:1")) == "OK" and north("FETCH 9").starts_with("OK 1")
    expect planner(plan(4, "")) == "OK"
    sent = listing(["5 BA1 ADD A:1 beef SPARE", "6 BA1 REMOVE A:1 beef"])
    expect north("FETCH 9") == sent
    expect planner("SCRAP BA1") == "OK 1 LEFT 1\nbeef 1"

    start([])
    expect planner("SCRAP BA1") == "OK 0 LEFT 1" and planner("RACK BA1") == listing(["beef 1"])
    expect north("FETCH 9") == sent
    expect north("CONFIRM 5") == "OK"
    expect_empty_rack("BA1")
    expect north("CONFIRM 6") == "OK" and planner("SCRAP BA1") == listing(["beef 1"])
  })
}

test "SCRAP leaves no tray for a sent instruction that an earlier one will supply" {
  with_server(() => {
    stock_rack()
    expect planner(plan(3, "y:beef:1")) == "OK"
    _ = north_finishes()
    expect planner(plan(4, "")) == "OK" and north("FETCH 9").starts_with("OK 1")
    expect planner(plan(5, "y:beef:2")) == "OK"
    sent: List<Text> = ["6 BA1 REMOVE A:1 beef", "7 BA1 ADD A:1 beef SPARE"]
    expect north("FETCH 2") == listing(sent)
    expect planner("SCRAP BA1") == listing(["beef 1"])
    expect north_finishes() == sent + ["8 BA1 ADD A:2 beef NEW"]
    expect_empty_rack("BA1")
  })
}

test "SCRAP says so when it leaves the whole rack" {
  with_server(() => {
    stock_rack()
    expect planner(plan(3, "y:beef:2")) == "OK"
    expect north("FETCH 2") == listing(["5 BA1 ADD A:1 beef SPARE", "6 BA1 ADD A:2 beef SPARE"])
    expect planner("SCRAP BA1") == "OK 0 LEFT 2"
  })
}

// ## Labels

test "a SCRAP's label gets its first reply again, and a flight may have 100" {
  with_server(() => {
    f = "north {departure} CARTS A:Y:4 MEALS"
    north_finishes_plan("F 1 {f} Y:beef:3 Y:veg:1")
    north_finishes_plan("F 2 {f}")
    expect planner("PLAN F 3 {f} Y:beef:2 Y:veg:1") == "OK"
    expect north("FETCH 3")
      == listing(["9 F ADD A:1 beef SPARE", "10 F ADD A:2 beef SPARE", "11 F ADD A:3 veg SPARE"])
    expect planner("SCRAP F AS a") == "OK 1 LEFT 3\nbeef 1"
    expect planner("SCRAP F") == "OK 0 LEFT 3"
    _ = north_finishes()
    expect planner("SCRAP F") == "OK 0" and planner("SCRAP F AS a") == "OK 1 LEFT 3\nbeef 1"

    g = "north {departure} CARTS A:Y:2 MEALS"
    one_beef = listing(["beef 1"])
    north_finishes_plan("G 1 {g} Y:beef:2")
    expect planner("PLAN G 2 {g}") == "OK"
    expect north("FETCH 5") == listing(["14 G REMOVE A:1 beef", "15 G REMOVE A:2 beef"])
    expect planner("SCRAP G AS early") == "OK 0"
    expect north("CONFIRM 14") == "OK" and planner("SCRAP G AS a") == one_beef
    expect north("CONFIRM 15") == "OK"
    scenarios.kill()
    start([])
    expect planner("SCRAP G AS a") == one_beef and planner("SCRAP G AS early") == "OK 0"
    expect planner("RACK G") == one_beef

    expect planner("PLAN G 3 {g} Y:beef:1") == "OK"
    expect planner("SCRAP G AS a") == one_beef
    expect planner("QUEUE G") == listing(["ADD A:1 beef SPARE"])
    expect planner("SCRAP G AS A") == one_beef
    expect planner("QUEUE G") == listing(["ADD A:1 beef NEW"])
    _ = north_finishes()

    for number in 1..=97 { expect planner("SCRAP G AS n{number}") == "OK 0" }
    north_finishes_plan("G 4 {g}")
    expect planner("SCRAP G AS n98") == "ERR full" and planner("SCRAP G AS n97") == "OK 0"
    expect planner("RACK G") == one_beef and planner("SCRAP G") == one_beef
    expect planner("SCRAP F AS n98") == "OK 0"

    for words in ["G AS", "G a", "G AS a b", "X AS a!", "G as a", "G AS {"a".repeat(33)}"] {
      expect planner("SCRAP {words}") == "ERR bad"
    }

    expect planner("SCRAP X AS a") == "ERR missing"
    expect planner("CLOSE F\nSCRAP F AS a\nSCRAP F AS a!") == "OK\nERR closed\nERR bad"
    expect planner("SCRAP G AS a") == one_beef
  })
}

// ## Drawn work

type Few = Int where 0 <= it <= 2

// A revision of BA1, and how much of its work north then fetches and confirms.
data Round { beef: Few, veg: Few, fetched: Few, confirmed: Few }

// Plays the rounds from a rack with two trays each of beef and veg, calling `after` with each one's
// position.
fn play(rounds: [Round], after: fn(Int)) {
  stock_rack("y:beef:2 y:veg:2")
  for at, round in rounds {
    expect planner(plan(at + 3, "y:beef:{round.beef} y:veg:{round.veg}")) == "OK"
    jobs = north("FETCH {1 + 2 * round.fetched}")
    for job in jobs.lines()[1..].first_items(round.confirmed) {
      expect north("CONFIRM {job.cut(' ').0}") == "OK"
    }

    after(at)
  }
}

// Sends a SCRAP for BA1. Its reply has to account for each tray on the rack, as listed or left.
fn scrap_and_check(request: Str) -> Text {
  before = trays_in(planner("RACK BA1"))
  reply = planner(request)
  left = trays_in(planner("RACK BA1"))
  expect (trays_in(reply) + left).sorted() == before

  lines = reply.lines()
  expect lines[0] == "OK {lines.size - 1}" + if left.is_empty() { "" } else { " LEFT {left.size}" }
  reply
}

test "SCRAP's reply accounts for every tray that RACK showed" (rounds: [Round; 4]) {
  with_server(() => play(rounds, _ => _ = scrap_and_check("SCRAP BA1")))
}

test "a label scraps once and keeps its reply, whatever comes between" (
  rounds: [Round; 4],
  labels: [Few; 4],
  interludes: [(Bool, Bool); 4],
) {
  with_server(() => {
    var first_replies = Map<Text, Text>()
    play(rounds, at => {
      (restarts, scraps_unlabeled) = interludes[at]
      if restarts {
        power_loss()
        start([])
      }

      request = "SCRAP BA1 AS n{labels[at]}"
      if not first_replies.has(request) { first_replies[request] = scrap_and_check(request) }

      view = planner("RACK BA1\nQUEUE BA1")
      for repeat, reply in first_replies { expect planner(repeat) == reply }
      expect planner("RACK BA1\nQUEUE BA1") == view
      if scraps_unlabeled { _ = scrap_and_check("SCRAP BA1") }
    })
  })
}
