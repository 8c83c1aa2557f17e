// Which tokens the server starts with, and who may sign in.
import json
import net
import shlex
import server/scenarios { start, wait, write_bytes }
import ../helpers { plan }
import ../main
import ./support { call, north, planner, planner_token, token_of, with_program, with_server }

with scenarios

// ## Settings that stop the server

test "the server won't start with a token that's shared or missing, or a line that can't be named" {
  (planners, lines, complaint) = each(
    ("ann:{planner_token}", "north:{token_of("north")},south:{planner_token}", "share a token"),
    ("ann:{planner_token}", "north:{token_of("north")},south:{token_of("north")}", "LINE_TOKENS"),
    ("ann:{planner_token}", "{"n".repeat(33)}:{token_of("north")}", "can't be a line's name"),
    ("", "north:{token_of("north")}", "PLANNER_TOKENS"),
    ("ann:{planner_token}", "", "LINE_TOKENS"),
  )

  scenarios.run(main.main, autostart: false, () => {
    ended =
      scenarios.run_command("PLANNER_TOKENS={planners} LINE_TOKENS={lines} --listen 127.0.0.1:8090")
    expect ended.exit_code == 2 and ended.stdout == ""
    expect ended.stderr.contains(complaint)
    expect not ended.stderr.contains("a-token-for")
  })
}

test "the server won't start with a token under 16 bytes, however it's written" {
  (setting, other) = each(("PLANNER_TOKENS", "LINE_TOKENS"), ("LINE_TOKENS", "PLANNER_TOKENS"))
  tokens = each(
    "ann:4821",
    "ann:abcdefghijklmno",
    "north:{token_of("north")},south:abcdefghijklmno",
    "north:abcdefghijklmno,north:{token_of("north")}",
    "ann:  abcdefghijklmno  ",
    "ann:abcdefghijklmno\u{a0}",
    `{"abcdefghijklmno":"a-name-that-is-long-enough"}`,
    ` {"a-token-for-line-north": "north", "\u0061bcdefghijklmno": "a-name-that-is-long-enough"} `,
  )

  scenarios.run(main.main, autostart: false, () => {
    ended = scenarios.run_command(
      "{setting}='{tokens}' {other}=ann:{planner_token} --listen 127.0.0.1:8090"
    )
    expect ended.exit_code == 2 and ended.stdout == ""
    expect ended.stderr == "error: {setting}: each token has to be at least 16 bytes\n"
  })
}

// ## Tokens are never printed

test "a line's token that's written before its name isn't logged" {
  token = "q83vEjRWeJCrze8SNFZ4kA=="
  line = each("north", "a-name-as-long-as-a-token")
  scenarios.run(main.main, autostart: false, () => {
    ended = scenarios.run_command(
      "PLANNER_TOKENS=ann:{planner_token} LINE_TOKENS={token}:{line} --listen 127.0.0.1:8090"
    )
    expect ended.exit_code == 2 and ended.stderr.contains("LINE_TOKENS")
    expect not ended.stderr.contains(token)
  })
}

test "no token is printed, however the settings are written and wherever a client sends it" {
  // A token may or may not look like a name.
  token = "s3cret" + each("0123456789abcdef01", "q83vEjRWeJ+rze8/Fw==", "0123456789".repeat(4))
  pairs = each(
    "north:T",
    "T:north",
    "T",
    "T:",
    ":T",
    "north=T",
    "north T",
    "T:T",
    "north: T",
    "north:T,",
    "north:T,south:T",
    "north:T;south:T",
    "north:{planner_token},T:south",
    `{"T":"north"}`,
    `{"north":"T"}`,
  ).replace("T", token)
  (planners, lines) =
    each((pairs, "north:{token_of("north")}"), ("ann:{planner_token}", pairs), (pairs, pairs))

  scenarios.run(main.main, autostart: false, () => {
    server = scenarios.start_command(
      "PLANNER_TOKENS='{planners}' LINE_TOKENS='{lines}' --listen 127.0.0.1:8090"
    )
    if server.wait_for_exit(1s) is none {
      for sign_in in ["PLANNER {token}", "LINE {token}", token] {
        _ = call("client", sign_in, token)
      }

      server.signal(:term)
      expect server.wait_for_exit(10s) == 0
    } else {
      expect server.exit_code() == 2 and server.stderr() != ""
    }

    expect not (server.stdout() + server.stderr()).contains("s3cret")
  })
}

// ## Signing in

test "a token of 16 bytes signs its owner in" {
  token = each("abcdefghijklmnop", "abc:efg:ijk:mnop", "a              p", "éééééééé")
  with_server(() => {
    start(["PLANNER_TOKENS=ann:{token}"])
    expect call("ann", "PLANNER {token}", "FLIGHTS") == "OK 0"

    start([
      "PLANNER_TOKENS=ann:{planner_token}",
      "LINE_TOKENS=north:{token_of("north")},south:{token}",
    ])
    expect call("south", "LINE {token}", "FETCH 1") == "OK 0"
  })
}

test "a token may be a phrase, or very long" {
  token = each("correct horse battery staple", "x".repeat(600))
  with_server(() => {
    start(["LINE_TOKENS=north:{token}"])
    expect call("north", "LINE {token}", "FETCH 1") == "OK 0"
  })
}

// Gives the token to a planner or a line. If the server starts, the token has to be long enough and
// sign them in, and a longer one mustn't. Returns whether it started.
fn try_token(token: Str, is_planner: Bool) -> Bool {
  tokens = shlex.quote("\{{json.encode(token).replace("}", `\u007d`)}:\"north\"}")
  (kind, other, request) = if is_planner {
    ("PLANNER", "LINE", "FLIGHTS")
  } else {
    ("LINE", "PLANNER", "FETCH 1")
  }

  server = scenarios.start_command(
    "{kind}_TOKENS={tokens} {other}_TOKENS=ann:{planner_token} --listen 127.0.0.1:8090"
  )
  if server.wait_for_exit(1s) is some(code) {
    expect code == 2
    return false
  }

  expect token.trim().size >= 16
  expect call("client", "{kind} {token}", request) == "OK 0"
  expect call("client", "{kind} {token} x", request) == ""
  server.signal(:term)
  expect server.wait_for_exit(10s) == 0
  true
}

table Blank    | text: Str {
  nothing      | ""
  space        | " "
  tab          | "\t"
  form_feed    | "\u{c}"
  vertical_tab | "\u{b}"
  line_end     | "\r"
  no_break     | "\u{a0}"
}

test "any token that the server starts with signs its owner in" (
  words: (Text, Text),
  blanks: [Blank; 4],
  is_planner: Bool,
) {
  // Most drawn words are too short to start the server by themselves.
  first_word = words.0 + each("", "0123456789abcdef")
  token = "{blanks[0].text}{first_word}{blanks[1].text}{blanks[2].text}{words.1}{blanks[3].text}"
  scenarios.run(main.main, autostart: false, () => _ = try_token(token, is_planner))
}

test "the longest token that the server starts with signs its owner in" {
  (size, is_planner) = (each(16_384, 16_385), each(false, true))
  scenarios.run(main.main, autostart: false, () => {
    expect try_token("x".repeat(size), is_planner) == (size == 16_384)
  })
}

// ## Wrong tokens

test "a client that doesn't begin with a token of its own kind is turned away" {
  with_server(() => {
    greeting =
      each("FLIGHTS", "PLANNER", "LINE x", "LINE {planner_token}", "PLANNER {token_of("north")}")
    reply = write_bytes("stranger", "{greeting}\n{plan(1, "y:veg:1")}\n", 1s)
    expect reply.bytes() == "ERR denied\n" and reply.is_closed()
    expect planner("FLIGHTS") == "OK 0"
  })
}

// Wrong tokens are limited only for public addresses, and a scene's clients are all local.
data PublicClients {}

PublicClients is Net {
  forward listen,
    listen_as,
    accept,
    connect,
    connect_public,
    read,
    write,
    write_pieces,
    write_counted,
    read_some,
    peek,
    write_some,
    wait_for_any,
    wait_for_close,
    bytes_written,
    unacked_bytes,
    cancel_on_close,
    shutdown,
    cancel_holder,
    close,
    reset_on_close,
    is_open,
    keep_open,
    attach_to_task

  fn peer_key(self, _c: net.Conn) -> net.PeerKey? {
    net.PeerKey { network: 1, subnet: 1, is_public: true }
  }
}

fn main_with_public_clients() -> u8 {
  with Net = PublicClients {} { main.main() }
}

// Signs in with a wrong token, and returns all that the server sends before it hangs up.
fn guess_token(kind: Str, token: Str = "guess") -> Text {
  reply = write_bytes("stranger", "{kind} {token}\nFLIGHTS\n", 1s)
  expect reply.is_closed()
  scenarios.close("stranger")
  reply.bytes().utf8_lossy()
}

test "a public address that has tried 30 wrong tokens has to wait, but a real token still works" {
  with_program(main_with_public_clients, () => {
    for _ in 0..15 {
      for kind in ["PLANNER", "LINE"] { expect guess_token(kind) == "ERR denied\n" }
    }

    for kind in ["PLANNER", "LINE"] { expect guess_token(kind) == "ERR busy\n" }
    expect planner("FLIGHTS") == "OK 0" and north("FETCH 1") == "OK 0"

    // It's long, so it's checked.
    expect guess_token("LINE", token_of("nowhere")) == "ERR denied\n"

    wait(2s)
    expect guess_token("LINE") == "ERR denied\n"
    expect guess_token("LINE") == "ERR busy\n"
  })
}

test "wrong tokens from a local address aren't limited" {
  with_server(() => for _ in 0..40 { expect guess_token("LINE") == "ERR denied\n" })
}
