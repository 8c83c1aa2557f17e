// Requests that are malformed, or that their sender may not make.
import server/scenarios { wait, write_bytes }
import ../helpers { plan }
import ./support { listing, north, planner, send, sign_in_planner, south, stock_rack, with_server }

with scenarios

// ## Malformed requests

test "an unknown or overlong request closes the connection, and those after it aren't run" {
  with_server(() => {
    expect planner("HELLO\n{plan(1, "y:veg:1")}") == "ERR unknown"
    expect planner("PLAN {"x".repeat(20_000)}\n{plan(1, "y:veg:1")}") == "ERR too_long"
    expect planner("FLIGHTS") == "OK 0"
  })
}

test "a label that isn't UTF-8 gets ERR unknown, closes the connection and scraps nothing" {
  with_server(() => {
    stock_rack("y:beef:1")
    sign_in_planner("ann")
    reply = write_bytes("ann", concat(["SCRAP BA1 AS ", [0xff], "\n"]), 1s)
    expect reply.bytes() == "ERR unknown\n" and reply.is_closed()
    expect planner("RACK BA1") == listing(["beef 1"])
  })
}

test "a command with a bad argument leaves the connection open" {
  with_server(() => expect planner("PLAN\n{plan(1, "y:veg:2")}") == "ERR bad\nOK")
}

test "the listings of a flight give the same errors" {
  command = each("CARTS", "SENT", "LOADED", "RACK", "SCRAP")
  with_server(() => {
    expect planner("{command} BA1") == "ERR missing"
    for rest in ["", " BA1 BA2", " B:1"] { expect planner("{command}{rest}") == "ERR bad" }

    expect planner(plan(1, "")) == "OK"
    expect north("{command} BA1") == "ERR unknown"
    expect planner("CLOSE BA1\n{command} BA1") == "OK\nERR closed"
  })
}

// ## Requests with no line end

test "an unfinished request isn't run, and its connection is closed after 30 seconds" {
  with_server(() => {
    stock_rack("y:beef:1")
    sign_in_planner("ann")
    early = write_bytes("ann", "SCRAP BA1", 29s)
    expect early.bytes() == "" and not early.is_closed()
    late = write_bytes("ann", "", 2s)
    expect late.bytes() == "" and late.is_closed()
    expect planner("RACK BA1") == listing(["beef 1"])
  })
}

test "an unfinished request isn't run when its sender hangs up" {
  with_server(() => {
    stock_rack("y:beef:1")
    sign_in_planner("ann")
    expect send("ann", "SCRAP BA1") == ""
    scenarios.close("ann")
    wait(1s)
    expect planner("RACK BA1") == listing(["beef 1"])
  })
}

// ## Who may send what

test "planners and lines can't use each other's commands" {
  with_server(() => {
    expect north(plan(1, "y:veg:1")) == "ERR unknown"
    expect planner(plan(1, "y:veg:1")) == "OK"
    expect planner("FETCH 1") == "ERR unknown"
  })
}

test "a line can't fetch or confirm another's work" {
  with_server(() => {
    expect planner(plan(1, "y:veg:1")) == "OK"
    expect south("FETCH 1") == "OK 0"
    expect north("FETCH 1") == "OK 1\n1 BA1 ADD A:1 veg NEW"
    expect south("CONFIRM 1") == "ERR unsent"
  })
}
