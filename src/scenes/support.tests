// What the scenes share. A scene is a test that runs the real main on a simulated network, disk and
// clock, and each of this folder's other files has those on one topic.
import server/scenarios { write_bytes }
import ../main

// ## The server

pub const planner_token = "a-token-for-the-planners"

pub fn token_of(line: Str) -> Text { "a-token-for-line-{line}" }

pub fn with_server(scenario: fn()) { with_program(main.main, scenario) }

pub fn with_program(program: concurrent fn() -> u8, scenario: fn()) {
  planners = "PLANNER_TOKENS=ann:{planner_token}"
  lines = "LINE_TOKENS=north:{token_of("north")},south:{token_of("south")}"
  scenarios.run(program, settings: ["--listen", "127.0.0.1:8090", planners, lines], scenario)
}

// ## Its clients

// Sends text on the named connection, which stays open, and returns what arrives within 10 s.
pub fn send(connection: Str, text: Str) -> Text {
  write_bytes(connection, text, 10s).bytes().utf8_lossy()
}

// Signs in on a new connection and sends a request. The reply is empty if there wasn't one.
pub fn call(connection: Str, sign_in: Str, request: Str) -> Text {
  reply = if send(connection, "{sign_in}\n") == "OK\n" {
    send(connection, "{request}\n")
  } else {
    ""
  }

  scenarios.close(connection)
  reply.trim_end()
}

pub fn planner(request: Str, connection: Str = "planner") -> Text {
  call(connection, "PLANNER {planner_token}", request)
}

pub fn north(request: Str, connection: Str = "north") -> Text {
  call(connection, "LINE {token_of("north")}", request)
}

pub fn south(request: Str) -> Text { call("south", "LINE {token_of("south")}", request) }

pub fn listing(rows: [Text]) -> Text { "OK {rows.size}\n{rows.join("\n")}" }
