// These tests run the real main on a simulated network, disk and clock.
import tasks
import server/scenarios { power_loss, start, write_bytes }

with scenarios

fn with_server(scenario: fn()) {
  scenarios.run(main, settings: ["--listen", "127.0.0.1:8090"], scenario)
}

// Sends a request on a new connection. Returns the reply, which is empty if there wasn't one.
fn planner(request: Str, connection: Str = "planner") -> Text {
  reply = write_bytes(connection, "{request}\n", 10s).bytes().utf8_lossy()
  scenarios.close(connection)
  reply.trim_end()
}

// A request that plans BA1 on the north line, with one cart of four slots.
fn plan(revision: Int, meals: Str) -> Text {
  "PLAN BA1 {revision} north 2027-01-08T14:00:00Z CARTS A:y:4 MEALS {meals}"
}

test "revisions count up from 1, and the latest can be sent again, even after a power failure" {
  with_server(() => {
    expect planner(plan(2, "y:veg:1")) == "ERR stale"
    expect planner(plan(1, "y:veg:1")) == "OK"
    expect planner(plan(3, "y:veg:2")) == "ERR stale"
    expect planner(plan(2, "y:veg:2")) == "OK"

    power_loss()
    start([])
    expect planner(plan(1, "y:veg:1")) == "ERR stale"
    expect planner(plan(2, "y:veg:3")) == "ERR stale"
    expect planner(plan(2, "y:veg:2")) == "OK"
  })
}

test "the same revision in another order isn't taken for a retry" {
  with_server(() => {
    expect planner(plan(1, "y:veg:1 y:beef:1")) == "OK"
    expect planner(plan(1, "y:beef:1 y:veg:1")) == "ERR stale"
  })
}

test "when two planners revise a flight at once, one is told that theirs is stale" {
  with_server(() => {
    expect planner(plan(1, "y:veg:1")) == "OK"
    replies = simulate(only: [], () => {
      tasks.map_index(2, i => planner(plan(2, "y:beef:{i}"), "planner-{i}"))
    })

    expect replies.sorted() == ["ERR stale", "OK"]
  })
}

test "a line that isn't a command closes the connection, and the lines after it aren't run" {
  with_server(() => {
    expect planner("HELLO\n{plan(1, "y:veg:1")}") == "ERR unknown"
    expect planner("PLAN {"x".repeat(20_000)}\n{plan(1, "y:veg:1")}") == "ERR too_long"
    expect planner("PLAN\n{plan(1, "y:veg:2")}") == "ERR bad\nOK"
  })
}

test "a planner can read back the flights, a plan and its unsent work" {
  with_server(() => {
    expect planner("FLIGHTS") == "OK 0"
    expect planner(each("SHOW BA1", "QUEUE BA1")) == "ERR missing"

    expect planner(plan(1, "y:veg:1 y:beef:1")) == "OK"
    expect planner("FLIGHTS") == "OK 1\nBA1"
    expect planner("SHOW BA1")
      == "OK 1 north 2027-01-08T14:00:00.000Z CARTS A:y:4 MEALS y:veg:1 y:beef:1"
    expect planner("QUEUE BA1") == "OK 2\nADD A:1 veg NEW\nADD A:2 beef NEW"
  })
}

test "a revision rewrites the unsent work, unless its meals don't fit" {
  with_server(() => {
    expect planner(plan(1, "y:veg:1 y:beef:1")) == "OK"
    expect planner(plan(2, "y:fish:1")) == "OK"
    expect planner(plan(3, "y:fish:5")) == "ERR overfull"
    expect planner("QUEUE BA1") == "OK 1\nADD A:1 fish NEW"
  })
}
