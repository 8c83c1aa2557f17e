// What the scenes share. A scene is a test that runs the real main on a simulated network, disk and
// clock, and each of this folder's other files has those on one topic.
import server/scenarios { write_bytes }
import ../helpers { plan }
import ../main

// ## The server

pub const planner_token = "a-token-for-the-planners"

pub fn token_of(line: Str) -> Text { "a-token-for-line-{line}" }

pub fn with_server(scenario: fn()) { with_program(main.main, scenario) }

pub fn with_program(program: concurrent fn() -> u8, scenario: fn()) {
  planners = "PLANNER_TOKENS=ann:{planner_token}"
  lines = "LINE_TOKENS=north:{token_of("north")},south:{token_of("south")}"
  scenarios.run(program, settings: ["--listen", "127.0.0.1:8090", planners, lines], scenario)
}

// ## Its clients

// Sends text on the named connection, which stays open, and returns what arrives within 10 s.
pub fn send(connection: Str, text: Str) -> Text {
  write_bytes(connection, text, 10s).bytes().utf8_lossy()
}

// Opens a planner's connection, for a test that goes on to write its own bytes there.
pub fn sign_in_planner(connection: Str) {
  expect send(connection, "PLANNER {planner_token}\n") == "OK\n"
}

// Signs in on a new connection and sends a request. The reply is empty if there wasn't one.
pub fn call(connection: Str, sign_in: Str, request: Str) -> Text {
  reply = if send(connection, "{sign_in}\n") == "OK\n" {
    send(connection, "{request}\n")
  } else {
    ""
  }

  scenarios.close(connection)
  reply.trim_end()
}

pub fn planner(request: Str, connection: Str = "planner") -> Text {
  call(connection, "PLANNER {planner_token}", request)
}

pub fn north(request: Str, connection: Str = "north") -> Text {
  call(connection, "LINE {token_of("north")}", request)
}

pub fn south(request: Str) -> Text { call("south", "LINE {token_of("south")}", request) }

pub fn listing(rows: [Text]) -> Text { "OK {rows.size}\n{rows.join("\n")}" }

// ## Finishing work

// North fetches all that there is and confirms it. Returns what it was sent.
pub fn north_finishes() -> List<Text> {
  jobs = north("FETCH 100").lines()[1..].map(job => "{job}")
  for job in jobs { expect north("CONFIRM {job.cut(' ').0}") == "OK" }

  expect north("FETCH 1") == "OK 0"
  jobs
}

pub fn north_finishes_plan(request: Str) {
  expect planner(request) == "OK"
  _ = north_finishes()
}

// ## The spare rack

// Leaves these trays on BA1's rack, by revisions 1 and 2. Two trays take instructions 1 to 4.
pub fn stock_rack(trays: Str = "y:beef:2") {
  north_finishes_plan(plan(1, trays))
  north_finishes_plan(plan(2, ""))
}

// Leaves one beef tray on BA1's rack. Confirming instruction 4 adds another.
pub fn stock_rack_but_one() {
  north_finishes_plan(plan(1, "y:beef:2"))
  expect planner(plan(2, "")) == "OK"
  expect north("FETCH 5") == listing(["3 BA1 REMOVE A:1 beef", "4 BA1 REMOVE A:2 beef"])
  expect north("CONFIRM 3") == "OK"
}

// A tray for each that a listing of `meal count` has, in its order.
pub fn trays_in(reply: Str) -> List<Text> {
  reply.lines()[1..].flat_map(row => {
    [meal, count] = row.words().list()[..] else panic("that isn't a meal and a count")
    List.filled(count.to_int() else panic("that isn't a count"), "{meal}")
  })
}

pub fn expect_empty_rack(id: Str) {
  expect planner("RACK {id}") == "OK 0" and planner("SCRAP {id}") == "OK 0"
}
