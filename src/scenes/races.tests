// Requests that arrive at the same time. `simulate` tries them in many orders.
import tasks
import server/scenarios { start }
import ../helpers { plan }
import ./support {
  call, expect_empty_rack, listing, north, north_finishes_plan, planner, planner_token, south,
  stock_rack, stock_rack_but_one, trays_in, with_server,
}

with scenarios

// ## Revisions

test "when two planners revise a flight at once, one is told that theirs is stale" {
  with_server(() => {
    expect planner(plan(1, "y:veg:1")) == "OK"
    replies = simulate(only: [], () => {
      tasks.map_index(2, i => planner(plan(2, "y:beef:{i}"), "planner-{i}"))
    })

    expect replies.sorted() == ["ERR stale", "OK"]
  })
}

test "a fetch that races a revision sends either the old tray or the new one, and both agree" {
  with_server(() => {
    expect planner(plan(1, "y:beef:1")) == "OK"
    (first, second, revised) = simulate(only: [], () => {
      tasks.all(
        () => north("FETCH 1", "terminal-1"),
        () => north("FETCH 1", "terminal-2"),
        () => planner(plan(2, "y:veg:1")),
      )
    })

    expect revised == "OK" and first == second

    if first == "OK 1\n1 BA1 ADD A:1 veg NEW" {
      expect north("FETCH 9") == first
    } else {
      expect first == "OK 1\n1 BA1 ADD A:1 beef NEW"
      expect north("FETCH 9") == "OK 2\n1 BA1 ADD A:1 beef NEW\n2 BA1 SWAP A:1 beef veg NEW"
    }
  })
}

test "when a CLOSE races a revision, one of them is refused" {
  with_server(() => {
    expect planner(plan(1, "")) == "OK"
    replies = simulate(only: [], () => {
      tasks.all(
        () => planner("CLOSE BA1", "planner-1"),
        () => planner(plan(2, "y:veg:1"), "planner-2"),
      )
    })

    if replies.0 == "OK" {
      expect replies.1 == "ERR closed" and north("FETCH 9") == "OK 0"
    } else {
      expect replies.0 == "ERR unready" and replies.1 == "OK"
      expect north("FETCH 9") == "OK 1\n1 BA1 ADD A:1 veg NEW"
    }
  })
}

test "when two lines fetch as a flight is moved between them, only one gets its work" {
  with_server(() => {
    expect planner(plan(1, "y:veg:2")) == "OK"
    (early_north, early_south, moved) = simulate(only: [], () => {
      tasks.all(
        () => north("FETCH 1"),
        () => south("FETCH 1"),
        () => planner(plan(2, "y:veg:2", line: "south")),
      )
    })

    held = [north("FETCH 1"), south("FETCH 1")]
    expect moved == "OK" and held.sorted() == ["OK 0", "OK 1\n1 BA1 ADD A:1 veg NEW"]
    expect early_north == held[0] and (early_south == "OK 0" or early_south == held[1])
  })
}

// ## Confirmations

test "two terminals that confirm the same number at once confirm only that instruction" {
  with_server(() => {
    expect planner(plan(1, "y:veg:2")) == "OK"
    expect north("FETCH 2").starts_with("OK 2")
    replies = simulate(only: [], () => tasks.map_index(2, i => north("CONFIRM 1", "terminal-{i}")))
    expect replies == ["OK", "OK"]
    expect north("FETCH 9") == "OK 1\n2 BA1 ADD A:2 veg NEW"
  })
}

test "SENT and LOADED show a move as either done or not, while it's confirmed and more is fetched" {
  with_server(() => {
    north_finishes_plan(plan(1, "y:veg:2"))
    expect planner(plan(2, "y:veg:2", carts: "B:y:4")) == "OK"
    expect north("FETCH 1") == listing(["3 BA1 ADD B:1 veg A:1"])
    (_, sent, loaded) = simulate(only: [], () => {
      tasks.all(
        () => north("CONFIRM 3\nFETCH 1"),
        () => planner("SENT BA1", "planner-1"),
        () => planner("LOADED BA1", "planner-2"),
      )
    })

    expect sent == listing(["north 3 ADD B:1 veg A:1"])
      or sent == "OK 0"
      or sent == listing(["north 4 ADD B:2 veg A:2"])
    moved = listing(["B:1 veg", "A:2 veg"])
    expect loaded == listing(["A:1 veg", "A:2 veg"]) or loaded == moved
    expect planner("LOADED BA1") == moved
  })
}

// ## Scrapping

test "when two SCRAPs race a fetch, each tray is either loaded or listed once" {
  with_server(() => {
    stock_rack()
    expect planner(plan(3, "y:beef:1")) == "OK"
    (job, first, second) = simulate(only: [], () => {
      tasks.all(
        () => north("FETCH 1"),
        () => planner("SCRAP BA1", "planner-1"),
        () => planner("SCRAP BA1", "planner-2"),
      )
    })

    (source, scrapped, left) = if job.ends_with("SPARE") {
      ("SPARE", 1, " LEFT 1")
    } else {
      ("NEW", 2, "")
    }

    expect job == listing(["5 BA1 ADD A:1 beef {source}"])
    expect [first, second].sorted() == ["OK 0{left}", "OK 1{left}\nbeef {scrapped}"]
    expect north("CONFIRM 5") == "OK"
    expect_empty_rack("BA1")
  })
}

test "two planners who send the same label as a tray arrives get the same reply" {
  with_server(() => {
    start(["PLANNER_TOKENS=ann:{planner_token},bo:a-token-for-planner-bo"])
    stock_rack_but_one()
    (_, first, second) = simulate(only: [], () => {
      tasks.all(
        () => north("CONFIRM 4"),
        () => planner("SCRAP BA1 AS a"),
        () => call("bo", "PLANNER a-token-for-planner-bo", "SCRAP BA1 AS a"),
      )
    })

    expect first.starts_with("OK") and first == second
    expect trays_in(first) + trays_in(planner("RACK BA1")) == ["beef", "beef"]
  })
}
