// Who may connect. Every planner and every line has a token, which also gives its name.
import json
import net
import settings
import unicode
import server/auth_throttle
import server/config
import ./names { LineName }
import ./protocol { SignIn }
import ./rejection { Rejection }

const min_token_size = 16

pub type Caller = planner | line(LineName)

pub type Keys { planners: config.Tokens, lines: config.Tokens }

pub fn keys_from_env() -> Keys {
  planners = read_tokens("PLANNER_TOKENS")
  lines = read_tokens("LINE_TOKENS")
  if planners.overlaps(lines) {
    fail config.exit_error(2, "a planner and a line share a token")
  }

  // The name isn't shown, since it's the token if its pair is the wrong way round.
  if lines.names().any(name => LineName.of(name) is none) {
    fail config.exit_error(2, "a pair in LINE_TOKENS begins with text that can't be a line's name")
  }

  Keys { planners, lines }
}

// The library only warns of a short token, and keeps just its hash, so the setting is read here
// too.
fn read_tokens(name: Literal) -> config.Tokens {
  if settings.secret(name) is some(setting) {
    tokens = tokens_in(setting.expose())
      else fail config.invalid(name, "its JSON has to map each token to a name")
    if tokens.any(token => unicode.trim(token).size < min_token_size) {
      fail config.invalid(name, "each token has to be at least {min_token_size} bytes")
    }
  }

  config.tokens_from_env(name)
}

// A setting holds `name:token` pairs, or else a JSON object whose keys are the tokens. Returns none
// if that can't be read.
fn tokens_in(setting: Str) -> List<Text>? {
  if setting.trim().starts_with(`{`) {
    return (try json.try_decode<Map<Text, Text>>(setting)).keys()
  }

  setting.split(',').filter_map(pair => "{try pair.cut(':').1}")
}

pub fn Keys.has_line(self, name: LineName) -> Bool { @lines.has(name) }

pub fn Keys.identify(self, socket: net.Conn, request: SignIn) -> Caller {
  match request {
    :planner(token) => {
      _ = owner_of(socket, token, @planners)
      :planner
    }
    :line(token) =>
      :line(LineName.of(owner_of(socket, token, @lines)) else panic("it was checked at startup"))
  }
}

fn owner_of(socket: net.Conn, token: Str, tokens: config.Tokens) -> Text {
  match auth_throttle.verify_token_text(socket, token, tokens) {
    :valid(name) => name
    :invalid => fail Rejection.denied
    :try_later => fail Rejection.busy
  }
}
