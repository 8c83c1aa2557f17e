// A line that waits for work.
import server/scenarios { checkpoint, send_sigterm, wait }
import ../helpers { plan }
import ./support { north, planner, send, token_of, with_server }

with scenarios

// Opens a connection named after the line, which then waits up to a minute for work.
fn start_waiting(line: Str) {
  expect send(line, "LINE {token_of(line)}\n") == "OK\n"
  expect send(line, "FETCH 9 60\n") == ""
}

test "a waiting line gets work as soon as it's planned, and other lines go on waiting" {
  with_server(() => {
    for line in ["north", "south"] { start_waiting(line) }
    expect planner(plan(1, "y:veg:1")) == "OK"
    expect send("north", "") == "OK 1\n1 BA1 ADD A:1 veg NEW\n"
    expect send("north", "FETCH 9 60\n") == "OK 1\n1 BA1 ADD A:1 veg NEW\n"
    expect send("south", "") == ""
    wait(30s)
    expect send("south", "") == "OK 0\n"
  })
}

test "a waiting line gets a flight that was moved to it once the other line has confirmed" {
  with_server(() => {
    expect planner(plan(1, "y:veg:2")) == "OK"
    expect north("FETCH 1") == "OK 1\n1 BA1 ADD A:1 veg NEW"
    expect planner(plan(2, "y:veg:2", line: "south")) == "OK"
    start_waiting("south")
    expect north("CONFIRM 1") == "OK"
    expect send("south", "") == "OK 1\n1 BA1 ADD A:2 veg NEW\n"
  })
}

test "a confirmation's reply isn't held back by a wait that was sent with it" {
  with_server(() => {
    expect planner(plan(1, "y:veg:1")) == "OK"
    expect send("north", "LINE {token_of("north")}\n") == "OK\n"
    expect send("north", "FETCH 1\n") == "OK 1\n1 BA1 ADD A:1 veg NEW\n"
    expect send("north", "CONFIRM 1\nFETCH 1 60\n") == "OK\n"
  })
}

test "another request ends a wait" {
  with_server(() => {
    start_waiting("north")
    expect send("north", "CONFIRM 1\n") == "OK 0\nERR unsent\n"
  })
}

test "a shutdown doesn't wait for a line that's waiting" {
  with_server(() => {
    start_waiting("north")
    since = checkpoint()
    send_sigterm()
    expect since.exit_codes() == [0]
    elapsed_ms = checkpoint().at - since.at
    expect elapsed_ms < 1000
  })
}
