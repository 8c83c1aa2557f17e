// Crashes and bad disks. `simulate` runs its test many times, each with a different fault: a crash,
// a power loss, a full disk or a failed sync.
import tasks
import server/scenarios { power_loss, set_disk_fault, start, write_bytes }
import ../helpers { plan }
import ./support {
  listing, north, planner, sign_in_planner, stock_rack, stock_rack_but_one, trays_in, with_server,
}

with scenarios

// ## Any fault during a request

test "whatever fails, an instruction that reached a line isn't rewritten" {
  with_server(() => {
    expect planner(plan(1, "y:beef:1")) == "OK"
    reply = simulate(() => north("FETCH 1"))

    expect planner(plan(2, "y:veg:1")) == "OK"
    later = north("FETCH 9")
    was_corrected = later == "OK 2\n1 BA1 ADD A:1 beef NEW\n2 BA1 SWAP A:1 beef veg NEW"
    was_rewritten = later == "OK 1\n1 BA1 ADD A:1 veg NEW"
    expect was_corrected or (was_rewritten and not reply.contains("beef"))
  })
}

test "whatever fails, an accepted revision is kept, and a retry is applied once" {
  with_server(() => {
    expect planner(plan(1, "y:beef:1")) == "OK"
    reply = simulate(() => planner(plan(2, "y:veg:1")))

    if reply != "OK" { expect planner(plan(2, "y:veg:1")) == "OK" }
    expect north("FETCH 9") == "OK 1\n1 BA1 ADD A:1 veg NEW"
  })
}

test "whatever fails, a confirmed instruction isn't sent again" {
  with_server(() => {
    expect planner(plan(1, "y:beef:2")) == "OK"
    expect north("FETCH 1") == "OK 1\n1 BA1 ADD A:1 beef NEW"
    reply = simulate(() => north("CONFIRM 1"))

    if reply != "OK" { expect north("CONFIRM 1") == "OK" }
    expect north("FETCH 9") == "OK 1\n2 BA1 ADD A:2 beef NEW"
  })
}

test "whatever fails, a flight that was closed isn't built again" {
  with_server(() => {
    expect planner(plan(1, "")) == "OK"
    reply = simulate(() => planner("CLOSE BA1"))

    if reply != "OK" { expect planner("CLOSE BA1") == "OK" }
    expect planner("{plan(1, "y:veg:1")}\nFLIGHTS") == "ERR closed\nOK 0"
  })
}

test "whatever fails, a tray that SCRAP listed or RACK no longer shows isn't loaded" {
  with_server(() => {
    stock_rack()
    reply = simulate(() => planner("SCRAP BA1"))

    rack = planner("RACK BA1")
    expect rack == "OK 0" or (rack == listing(["beef 2"]) and not reply.starts_with("OK"))

    power_loss()
    start([])
    expect planner(plan(3, "y:beef:1")) == "OK"
    source = if rack == "OK 0" { "NEW" } else { "SPARE" }
    expect north("FETCH 9") == listing(["5 BA1 ADD A:1 beef {source}"])
  })
}

test "whatever fails, resending a label until it's OK lists just the trays that were scrapped" {
  with_server(() => {
    stock_rack_but_one()
    tries = simulate(() => tasks.map_index(2, i => planner("SCRAP BA1 AS a", "planner-{i}")))

    expect north("CONFIRM 4") == "OK"
    power_loss()
    start([])
    reply = planner("SCRAP BA1 AS a")
    expect reply.starts_with("OK")
    expect tries.all(earlier => earlier == reply or not earlier.starts_with("OK"))
    expect trays_in(reply) + trays_in(planner("RACK BA1")) == ["beef", "beef"]
  })
}

// ## A slow or full disk

test "a label that's resent on a slow disk isn't answered until its scrap is saved" {
  with_server(() => {
    stock_rack()
    set_disk_fault(:slow(15s))
    for connection in ["planner-1", "planner-2"] {
      sign_in_planner(connection)
      expect write_bytes(connection, "SCRAP BA1 AS a\n", 1s).bytes() == ""
    }

    scenarios.close("planner-1")
    expect write_bytes("planner-2", "", 1m).bytes() == "OK 1\nbeef 2\n"
    expect planner("RACK BA1") == "OK 0"
  })
}

test "while the disk is full, nothing new is sent, but what was sent can be fetched again" {
  with_server(() => {
    expect planner(plan(1, "y:beef:2")) == "OK"
    sent = north("FETCH 1")
    set_disk_fault(:full)
    expect north("FETCH 2") == "ERR down"
    expect north("FETCH 1") == sent
    expect north("CONFIRM 1") == "ERR down"
    expect planner("SENT BA1\nLOADED BA1") == "OK 1\nnorth 1 ADD A:1 beef NEW\nOK 0"

    set_disk_fault(:ok)
    expect north("FETCH 2") == "OK 2\n1 BA1 ADD A:1 beef NEW\n2 BA1 ADD A:2 beef NEW"
  })
}

// ## A second server

test "a second server on the same folder exits with 3, and the first carries on" {
  with_server(() => {
    expect planner(plan(1, "y:beef:1")) == "OK"
    expect scenarios.run_command("--listen 127.0.0.1:8091").exit_code == 3
    expect planner("STATUS BA1") == "OK 1 queued"
  })
}
