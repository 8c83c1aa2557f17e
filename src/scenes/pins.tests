// Plans with PINS and MIX.
import server/scenarios { power_loss, start }
import ../helpers { plan }
import ./support { listing, north, north_finishes, north_finishes_plan, planner, with_server }

with scenarios

const two_large_carts = "A:y:4 B:y:4"
const two_small_carts = "A:y:2 B:y:2"

// ## MIX

test "MIX spreads the meals over the carts, which are still filled in loading order" {
  with_server(() => {
    expect planner(plan(1, "y:beef:4 y:veg:3 MIX", carts: two_large_carts)) == "OK"
    trays: List<Text> = [
      "A:1 beef", "A:2 beef", "A:3 veg", "A:4 veg", "B:1 beef", "B:2 beef", "B:3 veg",
    ]
    expect planner("CARTS BA1") == listing(trays)
    expect north_finishes() == List.filled_by(7, at => "{at + 1} BA1 ADD {trays[at]} NEW")
  })
}

test "with MIX, surplus trays come out of each cart, and dropping MIX then causes no work" {
  with_server(() => {
    north_finishes_plan(plan(1, "y:beef:4 y:veg:3 MIX", carts: two_large_carts))
    expect planner(plan(2, "y:beef:2 y:veg:4 MIX", carts: two_large_carts)) == "OK"
    expect planner("QUEUE BA1") == listing(["SWAP B:2 beef veg NEW", "REMOVE A:2 beef"])

    _ = north_finishes()
    expect planner(plan(3, "y:beef:2 y:veg:4", carts: two_large_carts)) == "OK"
    expect planner("STATUS BA1") == "OK 3 ready"
  })
}

test "each of eight carts offers both choices, and the special meals are where they were pinned" {
  with_server(() => {
    carts = List.filled_by(8, at => "Y{at + 1}:Y:28").join(" ")
    meals = "Y:chicken:120 Y:pasta:80 Y:KSML:2 PINS Y3:1:KSML Y6:28:KSML MIX"
    expect planner(plan(1, meals, carts: carts)) == "OK"

    reply = planner("CARTS BA1")
    rows = reply.lines()
    for cart in 1..=8 {
      held = rows.filter(row => row.starts_with("Y{cart}:"))
      expect held.count(row => row.ends_with(" chicken")) == 15
      expect held.count(row => row.ends_with(" pasta")) == 10
    }

    expect rows.filter(row => row.ends_with(" KSML")) == ["Y3:1 KSML", "Y6:28 KSML"]
  })
}

// ## Pins and sent trays

test "a sent tray moves for a pin, but not for MIX" {
  with_server(() => {
    meals = "y:beef:2 y:KSML:1"
    expect planner(plan(1, meals, carts: two_small_carts)) == "OK"
    sent: List<Text> = [
      "1 BA1 ADD A:1 beef NEW",
      "2 BA1 ADD A:2 beef NEW",
      "3 BA1 ADD B:1 KSML NEW",
    ]
    expect north("FETCH 5") == listing(sent)

    expect planner(plan(2, "{meals} MIX", carts: two_small_carts)) == "OK"
    expect planner("QUEUE BA1") == "OK 0"
    expect planner(plan(3, "{meals} PINS A:1:KSML", carts: two_small_carts)) == "OK"
    expect north_finishes() == sent + ["4 BA1 SWAP A:1 beef KSML B:1", "5 BA1 ADD B:1 beef SPARE"]
  })
}

test "a tray stays when its pin is dropped, and a pinned one isn't the surplus that goes" {
  with_server(() => {
    north_finishes_plan(plan(1, "y:beef:2 y:KSML:1 PINS A:1:KSML", carts: two_small_carts))
    expect planner(plan(2, "y:beef:1 y:KSML:1 PINS B:1:beef", carts: two_small_carts)) == "OK"
    expect planner("QUEUE BA1") == listing(["REMOVE A:2 beef"])
    _ = north_finishes()
    expect planner("LOADED BA1") == listing(["A:1 KSML", "B:1 beef"])
  })
}

// ## What's saved

test "a mixed plan with unequal carts and a pin is the same after a restart" {
  with_server(() => {
    meals = "Y:beef:3 Y:veg:3 J:fish:1 J:lamb:1 PINS B:3:veg"
    request = plan(1, meals, carts: "A:Y:6 B:Y:3 C:J:2 E:J:2")
    expect planner("{request} MIX") == "OK"

    start([])
    expect planner("CARTS BA1") == listing([
      "A:1 beef", "A:2 beef", "A:3 veg", "A:4 veg", "B:1 beef", "B:3 veg", "C:1 fish", "E:1 lamb",
    ])
    expect planner("SHOW BA1").ends_with("J:lamb:1 PINS B:3:veg MIX")
    expect planner("{request} MIX") == "OK"
    expect planner(request) == "ERR stale"
  })
}

test "pins keep their order, and last only while the revisions repeat them" {
  with_server(() => {
    meals = "y:veg:2 y:beef:1"
    expect planner(plan(1, "{meals} PINS A:4:veg A:1:beef")) == "OK"

    power_loss()
    start([])
    expect planner("SHOW BA1").ends_with("MEALS {meals} PINS A:4:veg A:1:beef")
    expect planner("CARTS BA1") == listing(["A:1 beef", "A:2 veg", "A:4 veg"])
    expect planner(plan(1, "{meals} PINS A:4:veg A:1:beef")) == "OK"
    for pins in ["A:1:beef A:4:veg", "A:4:beef A:1:veg", "A:4:veg", ""] {
      expect planner(plan(1, "{meals} PINS {pins}")) == "ERR stale"
    }

    expect planner(plan(2, meals)) == "OK"
    expect planner("SHOW BA1").ends_with("MEALS {meals}")
    expect planner("CARTS BA1") == listing(["A:1 veg", "A:2 veg", "A:3 beef"])
  })
}

test "PINS alone is the same as no pins" {
  with_server(() => {
    expect planner(plan(1, "y:beef:1 PINS")) == "OK"
    expect planner("SHOW BA1").ends_with("MEALS y:beef:1")
    expect planner(plan(1, "y:beef:1")) == "OK"
  })
}

// ## Faulty pins

test "a plan with a faulty pin is refused, and opens no flight" {
  with_server(() => {
    for (ending, error) in [
      ("PINS A:0:beef", "bad"),
      ("PINS A:1", "bad"),
      ("MIX PINS A:1:beef", "bad"),
      ("PINS A:1:beef A:1:beef", "duplicate"),
      ("PINS A:3:beef", "no_slot"),
      ("PINS A:1:veg Z:1:beef", "no_slot"),
      ("PINS A:1:beef A:2:beef", "overpinned"),
      ("PINS A:1:veg", "overpinned"),
    ] {
      expect planner(plan(1, "y:beef:1 {ending}", carts: "A:y:2")) == "ERR {error}"
    }

    expect planner("SHOW BA1") == "ERR missing"
    expect planner(plan(1, "y:beef:1")) == "OK"
  })
}

test "no_slot and overpinned come after the other errors, and leave an open flight as it was" {
  (pin, error) = each(("Z:1:veg", "no_slot"), ("A:1:fish", "overpinned"))
  with_server(() => {
    expect planner(plan(1, "y:veg:1 PINS A:2:veg")) == "OK"
    before = planner("SHOW BA1\nCARTS BA1")
    meals = "y:veg:1 PINS {pin}"
    expect planner(plan(2, meals, line: "nroth")) == "ERR no_line"
    expect planner(plan(3, meals)) == "ERR stale"
    expect planner(plan(2, "y:veg:5 PINS {pin}")) == "ERR overfull"
    expect planner(plan(2, meals)) == "ERR {error}"
    expect planner("SHOW BA1\nCARTS BA1") == before

    expect planner("{plan(2, "")}\nCLOSE BA1\n{plan(1, meals)}") == "OK\nOK\nERR closed"
  })
}
