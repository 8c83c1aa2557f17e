// Who may connect. Every planner and every line has a token, which also gives its name.
import net
import server/auth_throttle
import server/config
import ./names { LineName }
import ./protocol { SignIn }
import ./rejection { Rejection }

pub type Caller = planner | line(LineName)

pub type Keys { planners: config.Tokens, lines: config.Tokens }

pub fn keys_from_env() -> Keys {
  planners = config.tokens_from_env("PLANNER_TOKENS")
  lines = config.tokens_from_env("LINE_TOKENS")
  if planners.overlaps(lines) {
    fail config.exit_error(2, "a planner and a line share a token")
  }

  // The name isn't shown, since it's the token if its pair is the wrong way round.
  if lines.names().any(name => LineName.of(name) is none) {
    fail config.exit_error(2, "a pair in LINE_TOKENS begins with text that can't be a line's name")
  }

  Keys { planners, lines }
}

pub fn Keys.has_line(self, name: LineName) -> Bool { @lines.has(name) }

pub fn Keys.identify(self, socket: net.Conn, request: SignIn) -> Caller {
  match request {
    :planner(token) => {
      _ = owner_of(socket, token, @planners)
      :planner
    }
    :line(token) =>
      :line(LineName.of(owner_of(socket, token, @lines)) else panic("it was checked at startup"))
  }
}

fn owner_of(socket: net.Conn, token: Str, tokens: config.Tokens) -> Text {
  match auth_throttle.verify_token_text(socket, token, tokens) {
    :valid(name) => name
    :invalid => fail Rejection.denied
    :try_later => fail Rejection.busy
  }
}
