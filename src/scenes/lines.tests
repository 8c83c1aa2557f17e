// A line's work on a flight, and how a planner follows it to CLOSE.
import server/scenarios { power_loss, start }
import ../helpers { plan }
import ./support { call, departure, listing, north, planner, south, token_of, with_server }

with scenarios

// ## FETCH and CONFIRM

test "a line gets its unconfirmed instructions again after a power failure, and then new ones" {
  with_server(() => {
    expect planner(plan(1, "y:veg:3")) == "OK"
    expect north("FETCH 2") == "OK 2\n1 BA1 ADD A:1 veg NEW\n2 BA1 ADD A:2 veg NEW"
    expect north("CONFIRM 2") == "ERR sequence"
    expect north("CONFIRM 1") == "OK"
    expect planner(plan(2, "y:veg:1")) == "OK"

    power_loss()
    start([])
    expect north("FETCH 1") == "OK 1\n2 BA1 ADD A:2 veg NEW"
    expect north("FETCH 9") == "OK 2\n2 BA1 ADD A:2 veg NEW\n3 BA1 REMOVE A:2 veg"
    expect north("FETCH 1") == "OK 1\n2 BA1 ADD A:2 veg NEW"
  })
}

// ## SENT and LOADED

test "a planner can follow a flight through a line's breakdown, and its recovery" {
  with_server(() => {
    expect planner("PLAN F 1 north {departure} CARTS B:Y:2 A:Y:2 MEALS Y:beef:3 Y:veg:1") == "OK"
    expect planner("SENT F") == "OK 0" and planner("LOADED F") == "OK 0"
    expect north("FETCH 3").starts_with("OK 3") and north("CONFIRM 1") == "OK"
    held = listing(["north 2 ADD B:2 beef NEW", "north 3 ADD A:1 beef NEW"])
    expect planner("SENT F") == held and planner("LOADED F") == listing(["B:1 beef"])

    // North breaks down, so the flight is moved and its token is withdrawn.
    expect planner("PLAN F 2 south {departure} CARTS C:Y:2 MEALS Y:beef:2") == "OK"
    start(["LINE_TOKENS=south:{token_of("south")}"])
    expect south("FETCH 5") == "OK 0"
    expect planner("SENT F") == held and planner("LOADED F") == listing(["B:1 beef"])

    // Another terminal finishes north's part, with a new token.
    start(["LINE_TOKENS=north:a-new-token-for-north,south:{token_of("south")}"])
    expect call("north", "LINE a-new-token-for-north", "CONFIRM 2\nCONFIRM 3") == "OK\nOK"
    expect planner("SENT F") == "OK 0"
    expect planner("LOADED F") == listing(["A:1 beef", "B:1 beef", "B:2 beef"])
    expect south("FETCH 5")
      == listing(["1 F ADD C:1 beef A:1", "2 F ADD C:2 beef B:1", "3 F REMOVE B:2 beef"])
    expect south("CONFIRM 1") == "OK"
    loaded = listing(["C:1 beef", "B:1 beef", "B:2 beef"])
    expect planner("LOADED F") == loaded

    // Another flight's instruction comes between this one's.
    expect planner("PLAN G 1 south {departure} CARTS A:Y:1 MEALS Y:fish:1") == "OK"
    expect south("FETCH 5").starts_with("OK 3")
    expect planner("PLAN F 3 south {departure} CARTS C:Y:2 MEALS Y:beef:1 Y:veg:1") == "OK"
    expect south("FETCH 5").starts_with("OK 4")
    expect planner("SENT F") == listing([
      "south 2 ADD C:2 beef B:1",
      "south 3 REMOVE B:2 beef",
      "south 5 SWAP C:2 beef veg NEW",
    ])
    expect planner("SENT G") == listing(["south 4 ADD A:1 fish NEW"])
    expect planner("LOADED F") == loaded and planner("LOADED G") == "OK 0"

    for number in 2..=4 { expect south("CONFIRM {number}") == "OK" }
    expect planner("LOADED F") == listing(["C:1 beef", "C:2 beef"])
    expect south("CONFIRM 5") == "OK"
    expect planner("LOADED F") == listing(["C:1 beef", "C:2 veg"])

    expect planner("CLOSE F") == "OK"
    expect planner("SENT F") == "ERR closed" and planner("LOADED F") == "ERR closed"
  })
}

test "LOADED lists the slots that a cart has lost after the layout's, by name and then number" {
  with_server(() => {
    expect planner("PLAN F 1 north {departure} CARTS Z:Y:10 M:Y:1 A1:Y:1 A:Y:1 MEALS Y:veg:13")
      == "OK"
    expect north("FETCH 13").starts_with("OK 13")
    for number in 1..=13 { expect north("CONFIRM {number}") == "OK" }

    expect planner("PLAN F 2 north {departure} CARTS Z:Y:2 M:Y:1 MEALS") == "OK"
    slots = "Z:1 Z:2 M:1 A:1 A1:1 Z:3 Z:4 Z:5 Z:6 Z:7 Z:8 Z:9 Z:10"
    expect planner("LOADED F") == listing(slots.words().map(slot => "{slot} veg"))
  })
}

// ## STATUS and CLOSE

test "a flight can be closed once its carts are ready, and then stays closed" {
  with_server(() => {
    expect planner("CLOSE BA1") == "ERR missing"
    expect planner(plan(1, "y:veg:1")) == "OK"
    expect planner("STATUS BA1\nCLOSE BA1") == "OK 1 queued\nERR unready"
    expect north("FETCH 9") == "OK 1\n1 BA1 ADD A:1 veg NEW"
    expect planner("STATUS BA1\nCLOSE BA1") == "OK 1 sent\nERR unready"
    expect north("CONFIRM 1") == "OK"
    expect planner("STATUS BA1\nCLOSE BA1") == "OK 1 ready\nOK"

    expect planner("CLOSE BA1\nFLIGHTS") == "OK\nOK 0"
    expect planner(each(plan(1, "y:veg:1"), plan(2, "y:veg:2"), "STATUS BA1")) == "ERR closed"
    expect north("FETCH 9") == "OK 0"
  })
}
