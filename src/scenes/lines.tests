// A line's work on a flight, and how a planner follows it to CLOSE.
import server/scenarios { power_loss, start }
import ../helpers { plan }
import ./support {
  call, listing, north, north_finishes, north_finishes_plan, planner, south, token_of, with_server,
}

with scenarios

// ## Which flight comes first

test "a departure in another time zone is shown, retried and queued as the same time in UTC" {
  with_server(() => {
    expect planner(plan(1, "y:beef:1", flight: "F")) == "OK"
    expect planner(plan(1, "y:beef:1", flight: "G", departure: "2027-01-08T18:00:00+05:30")) == "OK"
    expect planner("SHOW G") == "OK 1 north 2027-01-08T12:30:00.000Z CARTS A:y:4 MEALS y:beef:1"
    expect planner(plan(1, "y:beef:1", flight: "G", departure: "2027-01-08T12:30:00Z")) == "OK"
    expect north("FETCH 5") == listing(["1 G ADD A:1 beef NEW", "2 F ADD A:1 beef NEW"])
  })
}

test "flights that depart together are listed and built by character code, even if long past" {
  with_server(() => {
    for flight in ["f", "F9", "F10", "F"] {
      expect planner(plan(1, "y:beef:1", flight, departure: "2001-01-01T00:00:00Z")) == "OK"
    }

    flights: List<Text> = ["F", "F10", "F9", "f"]
    expect planner("FLIGHTS") == listing(flights)
    expect north("FETCH 5")
      == listing(List.filled_by(4, at => "{at + 1} {flights[at]} ADD A:1 beef NEW"))
  })
}

// ## FETCH and CONFIRM

test "a line gets its unconfirmed instructions again after a power failure, and then new ones" {
  with_server(() => {
    expect planner(plan(1, "y:veg:3")) == "OK"
    expect north("FETCH 2") == "OK 2\n1 BA1 ADD A:1 veg NEW\n2 BA1 ADD A:2 veg NEW"
    expect north("CONFIRM 1") == "OK"
    expect planner(plan(2, "y:veg:1")) == "OK"

    power_loss()
    start([])
    expect north("FETCH 1") == "OK 1\n2 BA1 ADD A:2 veg NEW"
    expect north("FETCH 9") == "OK 2\n2 BA1 ADD A:2 veg NEW\n3 BA1 REMOVE A:2 veg"
    expect north("FETCH 1") == "OK 1\n2 BA1 ADD A:2 veg NEW"
  })
}

test "a line can't skip an instruction when it confirms" {
  with_server(() => {
    expect planner(plan(1, "y:veg:3")) == "OK"
    sent = north("FETCH 2")
    expect north("CONFIRM 2") == "ERR sequence" and north("FETCH 2") == sent
    expect north("CONFIRM 1") == "OK"
  })
}

test "a line may send its confirmations along with its fetch" {
  with_server(() => {
    expect planner(plan(1, "y:veg:2")) == "OK"
    expect north("FETCH 2\nCONFIRM 1\nCONFIRM 2").ends_with("OK\nOK")
  })
}

// ## SENT and LOADED

test "SENT and LOADED list nothing before a flight's first fetch, and fail once it's closed" {
  with_server(() => {
    expect planner(plan(1, "y:beef:3 y:veg:1")) == "OK"
    expect planner("SENT BA1") == "OK 0" and planner("LOADED BA1") == "OK 0"

    _ = north_finishes()
    expect planner("CLOSE BA1") == "OK"
    expect planner("SENT BA1") == "ERR closed" and planner("LOADED BA1") == "ERR closed"
  })
}

test "SENT and LOADED leave out another flight's instruction that comes between their own" {
  with_server(() => {
    north_finishes_plan(plan(1, "y:beef:3", carts: "B:y:2 A:y:2"))
    expect planner(plan(2, "y:beef:2", line: "south", carts: "C:y:2")) == "OK"
    expect south("FETCH 5").starts_with("OK 3") and south("CONFIRM 1") == "OK"
    expect planner(plan(1, "y:fish:1", flight: "BA2", line: "south")) == "OK"
    expect south("FETCH 5").starts_with("OK 3")
    expect planner(plan(3, "y:beef:1 y:veg:1", line: "south", carts: "C:y:2")) == "OK"
    expect south("FETCH 5").starts_with("OK 4")

    expect planner("SENT BA1") == listing([
      "south 2 ADD C:2 beef B:1",
      "south 3 REMOVE B:2 beef",
      "south 5 SWAP C:2 beef veg NEW",
    ])
    expect planner("SENT BA2") == listing(["south 4 ADD A:1 fish NEW"])
    expect planner("LOADED BA1") == listing(["C:1 beef", "B:1 beef", "B:2 beef"])
    expect planner("LOADED BA2") == "OK 0"

    for number in 2..=4 { expect south("CONFIRM {number}") == "OK" }
    expect planner("LOADED BA1") == listing(["C:1 beef", "C:2 beef"])
    expect south("CONFIRM 5") == "OK"
    expect planner("LOADED BA1") == listing(["C:1 beef", "C:2 veg"])
  })
}

test "LOADED lists the slots that a cart has lost after the layout's, by name and then number" {
  with_server(() => {
    north_finishes_plan(plan(1, "y:veg:13", carts: "Z:y:10 M:y:1 A1:y:1 A:y:1"))
    expect planner(plan(2, "", carts: "Z:y:2 M:y:1")) == "OK"
    slots = "Z:1 Z:2 M:1 A:1 A1:1 Z:3 Z:4 Z:5 Z:6 Z:7 Z:8 Z:9 Z:10"
    expect planner("LOADED BA1") == listing(slots.words().map(slot => "{slot} veg"))
  })
}

// ## A line that breaks down

// North fetches three of BA1's instructions, and confirms only the first.
fn north_starts_and_stops() {
  expect planner(plan(1, "y:beef:3 y:veg:1", carts: "B:y:2 A:y:2")) == "OK"
  expect north("FETCH 3").starts_with("OK 3") and north("CONFIRM 1") == "OK"
}

// Gives BA1 to south with another layout, and withdraws north's token.
fn give_up_on_north() {
  expect planner(plan(2, "y:beef:2", line: "south", carts: "C:y:2")) == "OK"
  start(["LINE_TOKENS=south:{token_of("south")}"])
}

// Another terminal finishes north's part, with a new token.
fn stand_in_for_north() {
  start(["LINE_TOKENS=north:a-new-token-for-north,south:{token_of("south")}"])
  expect call("north", "LINE a-new-token-for-north", "CONFIRM 2\nCONFIRM 3") == "OK\nOK"
}

test "a line that loses its token keeps its instructions, and their flight waits for them" {
  with_server(() => {
    north_starts_and_stops()
    held = listing(["north 2 ADD B:2 beef NEW", "north 3 ADD A:1 beef NEW"])
    expect planner("SENT BA1") == held and planner("LOADED BA1") == listing(["B:1 beef"])

    give_up_on_north()
    expect south("FETCH 5") == "OK 0"
    expect planner("SENT BA1") == held and planner("LOADED BA1") == listing(["B:1 beef"])
  })
}

test "once another terminal has finished a broken line's part, the new line reuses its trays" {
  with_server(() => {
    north_starts_and_stops()
    give_up_on_north()
    stand_in_for_north()
    expect planner("SENT BA1") == "OK 0"
    expect planner("LOADED BA1") == listing(["A:1 beef", "B:1 beef", "B:2 beef"])

    expect south("FETCH 5")
      == listing(["1 BA1 ADD C:1 beef A:1", "2 BA1 ADD C:2 beef B:1", "3 BA1 REMOVE B:2 beef"])
    expect south("CONFIRM 1") == "OK"
    expect planner("LOADED BA1") == listing(["C:1 beef", "B:1 beef", "B:2 beef"])
  })
}

// ## STATUS and CLOSE

test "a flight can be closed only once STATUS says that it's ready, and then stays closed" {
  with_server(() => {
    expect planner("CLOSE BA1") == "ERR missing"
    expect planner(plan(1, "y:veg:1")) == "OK"
    expect planner("STATUS BA1\nCLOSE BA1") == "OK 1 queued\nERR unready"
    expect north("FETCH 9") == "OK 1\n1 BA1 ADD A:1 veg NEW"
    expect planner("STATUS BA1\nCLOSE BA1") == "OK 1 sent\nERR unready"
    expect north("CONFIRM 1") == "OK"
    expect planner("STATUS BA1\nCLOSE BA1") == "OK 1 ready\nOK"

    expect planner("CLOSE BA1\nFLIGHTS") == "OK\nOK 0"
    expect planner(each(plan(1, "y:veg:1"), plan(2, "y:veg:2"), "STATUS BA1")) == "ERR closed"
    expect north("FETCH 9") == "OK 0"
  })
}
