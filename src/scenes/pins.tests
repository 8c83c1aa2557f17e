// Plans with PINS and MIX.
import server/scenarios { power_loss, start }
import ../helpers { plan }
import ./support { departure, listing, north, north_finishes, planner, with_server }

with scenarios

// ## Where the meals go

test "MIX spreads the meals, and sent trays move only for a pin or because there are too many" {
  with_server(() => {
    f = "north {departure} CARTS A:Y:4 B:Y:4 MEALS"
    expect planner("PLAN F 1 {f} Y:beef:4 Y:veg:3 MIX") == "OK"
    trays: List<Text> = [
      "A:1 beef", "A:2 beef", "A:3 veg", "A:4 veg", "B:1 beef", "B:2 beef", "B:3 veg",
    ]
    expect planner("CARTS F") == listing(trays)
    expect north_finishes() == List.filled_by(7, at => "{at + 1} F ADD {trays[at]} NEW")

    expect planner("PLAN F 2 {f} Y:beef:2 Y:veg:4 MIX") == "OK"
    expect planner("QUEUE F") == listing(["SWAP B:2 beef veg NEW", "REMOVE A:2 beef"])
    _ = north_finishes()
    expect planner("PLAN F 3 {f} Y:beef:2 Y:veg:4") == "OK"
    expect planner("STATUS F") == "OK 3 ready"

    g = "north {departure} CARTS A:Y:2 B:Y:2 MEALS"
    expect planner("PLAN G 1 {g} Y:beef:2 Y:KSML:1") == "OK"
    sent: List<Text> = ["10 G ADD A:1 beef NEW", "11 G ADD A:2 beef NEW", "12 G ADD B:1 KSML NEW"]
    expect north("FETCH 5") == listing(sent)
    expect planner("PLAN G 2 {g} Y:beef:2 Y:KSML:1 MIX") == "OK"
    expect planner("QUEUE G") == "OK 0"
    expect planner("PLAN G 3 {g} Y:beef:2 Y:KSML:1 PINS A:1:KSML") == "OK"
    expect north("FETCH 5")
      == listing(sent + ["13 G SWAP A:1 beef KSML B:1", "14 G ADD B:1 beef SPARE"])
    _ = north_finishes()

    expect planner("PLAN G 4 {g} Y:beef:1 Y:KSML:1 PINS B:1:beef") == "OK"
    expect planner("QUEUE G") == listing(["REMOVE A:2 beef"])
    _ = north_finishes()
    expect planner("LOADED G") == listing(["A:1 KSML", "B:1 beef"])
  })
}

test "each of eight carts offers both choices, and the special meals are where they were pinned" {
  with_server(() => {
    carts = List.filled_by(8, at => "Y{at + 1}:Y:28").join(" ")
    meals = "Y:chicken:120 Y:pasta:80 Y:KSML:2 PINS Y3:1:KSML Y6:28:KSML MIX"
    expect planner("PLAN K 1 north {departure} CARTS {carts} MEALS {meals}") == "OK"

    reply = planner("CARTS K")
    rows = reply.lines()
    for cart in 1..=8 {
      held = rows.filter(row => row.starts_with("Y{cart}:"))
      expect held.count(row => row.ends_with(" chicken")) == 15
      expect held.count(row => row.ends_with(" pasta")) == 10
    }

    expect rows.filter(row => row.ends_with(" KSML")) == ["Y3:1 KSML", "Y6:28 KSML"]
  })
}

// ## What's saved

test "a mixed plan with unequal carts and a pin is the same after a restart" {
  with_server(() => {
    meals = "Y:beef:3 Y:veg:3 J:fish:1 J:lamb:1 PINS B:3:veg"
    request = "PLAN H 1 north {departure} CARTS A:Y:6 B:Y:3 C:J:2 E:J:2 MEALS {meals}"
    expect planner("{request} MIX") == "OK"

    start([])
    expect planner("CARTS H") == listing([
      "A:1 beef", "A:2 beef", "A:3 veg", "A:4 veg", "B:1 beef", "B:3 veg", "C:1 fish", "E:1 lamb",
    ])
    expect planner("SHOW H").ends_with("J:lamb:1 PINS B:3:veg MIX")
    expect planner("{request} MIX") == "OK"
    expect planner(request) == "ERR stale"
  })
}

test "pins keep their order, and last only while the revisions repeat them" {
  with_server(() => {
    meals = "y:veg:2 y:beef:1"
    expect planner(plan(1, "{meals} PINS A:4:veg A:1:beef")) == "OK"

    power_loss()
    start([])
    expect planner("SHOW BA1").ends_with("MEALS {meals} PINS A:4:veg A:1:beef")
    expect planner("CARTS BA1") == listing(["A:1 beef", "A:2 veg", "A:4 veg"])
    expect planner(plan(1, "{meals} PINS A:4:veg A:1:beef")) == "OK"
    for pins in ["A:1:beef A:4:veg", "A:4:beef A:1:veg", "A:4:veg", ""] {
      expect planner(plan(1, "{meals} PINS {pins}")) == "ERR stale"
    }

    expect planner(plan(2, meals)) == "OK"
    expect planner("SHOW BA1").ends_with("MEALS {meals}")
    expect planner("CARTS BA1") == listing(["A:1 veg", "A:2 veg", "A:3 beef"])
  })
}

// ## Faulty pins

test "a plan with a faulty pin is refused, and PINS alone is the same as none" {
  with_server(() => {
    request = "PLAN X 1 north {departure} CARTS A:Y:2 MEALS Y:beef:1"
    for (ending, error) in [
      ("PINS A:0:beef", "bad"),
      ("PINS A:1", "bad"),
      ("MIX PINS A:1:beef", "bad"),
      ("PINS A:1:beef A:1:beef", "duplicate"),
      ("PINS A:3:beef", "no_slot"),
      ("PINS A:1:veg Z:1:beef", "no_slot"),
      ("PINS A:1:beef A:2:beef", "overpinned"),
      ("PINS A:1:veg", "overpinned"),
    ] {
      expect planner("{request} {ending}") == "ERR {error}"
    }

    expect planner("SHOW X") == "ERR missing"
    expect planner("{request} PINS") == "OK"
    expect planner("SHOW X").ends_with("MEALS Y:beef:1")
    expect planner(request) == "OK"
  })
}

test "no_slot and overpinned come after the other errors, and leave an open flight as it was" {
  (pin, error) = each(("Z:1:veg", "no_slot"), ("A:1:fish", "overpinned"))
  with_server(() => {
    expect planner(plan(1, "y:veg:1 PINS A:2:veg")) == "OK"
    before = planner("SHOW BA1\nCARTS BA1")
    meals = "y:veg:1 PINS {pin}"
    expect planner(plan(2, meals).replace("north", "nroth")) == "ERR no_line"
    expect planner(plan(3, meals)) == "ERR stale"
    expect planner(plan(2, "y:veg:5 PINS {pin}")) == "ERR overfull"
    expect planner(plan(2, meals)) == "ERR {error}"
    expect planner("SHOW BA1\nCARTS BA1") == before

    expect planner("{plan(2, "")}\nCLOSE BA1\n{plan(1, meals)}") == "OK\nOK\nERR closed"
  })
}
