// Requests that are malformed, or that their sender may not make.
import server/scenarios
import ../helpers { plan }
import ./support { north, planner, south, with_server }

with scenarios

test "a line that isn't a command closes the connection, and the lines after it aren't run" {
  with_server(() => {
    expect planner("HELLO\n{plan(1, "y:veg:1")}") == "ERR unknown"
    expect planner("PLAN {"x".repeat(20_000)}\n{plan(1, "y:veg:1")}") == "ERR too_long"
    expect planner("PLAN\n{plan(1, "y:veg:2")}") == "ERR bad\nOK"
  })
}

test "planners and lines can't use each other's commands, or a line another's work" {
  with_server(() => {
    expect north(plan(1, "y:veg:1")) == "ERR unknown"
    expect planner(plan(1, "y:veg:1").replace("north", "nroth")) == "ERR no_line"
    expect planner(plan(1, "y:veg:1")) == "OK"
    expect planner("FETCH 1") == "ERR unknown"
    expect south("FETCH 1") == "OK 0"
    expect north("FETCH 1") == "OK 1\n1 BA1 ADD A:1 veg NEW"
    expect south("CONFIRM 1") == "ERR unsent"
  })
}

test "the listings of a flight give the same errors" {
  command = each("CARTS", "SENT", "LOADED", "RACK", "SCRAP")
  with_server(() => {
    expect planner("{command} BA1") == "ERR missing"
    for rest in ["", " BA1 BA2", " B:1"] { expect planner("{command}{rest}") == "ERR bad" }

    expect planner(plan(1, "")) == "OK"
    expect north("{command} BA1") == "ERR unknown"
    expect planner("CLOSE BA1\n{command} BA1") == "OK\nERR closed"
  })
}
