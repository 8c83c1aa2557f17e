// Handles one connection. A write gets its reply only once it's on disk, and a read sees only
// what's on disk.
import error
import net
import server/listener
import ./access { Caller, Keys }
import ./planning
import ./protocol
import ./rejection { Rejection }
import ./terminals

const max_token_size = 16 << 10  // The longest that `config.tokens_from_env` accepts.
const max_sign_in_size = "PLANNER ".size + max_token_size

pub const options: listener.Options = listener.Options {
  idle_timeout: 10m,
  request_read_timeout: 30s,
  shutdown_timeout: 4s,
  files_per_connection: 0,

  // This is an estimate, and not a limit. A listing of the largest layout takes about 165 KB.
  // LOADED is longer while trays are left in earlier layouts' slots, and a rack's listing grows
  // with each meal that revisions have left there.
  memory_per_connection: 256 << 10,
}

pub fn handle_connection(edit connection: listener.Connection, keys: Keys) {
  // An instruction is confirmed only by a CONFIRM request with its number, and only for the line
  // that the connection signed in as.
  claim before terminals.confirm(name, number) {
    last protocol.parse_line_request returned :confirm(asked)
      and asked == number
      and last Keys.identify returned :line(signed_in)
      and signed_in == name
  }

  // Likewise, instructions are sent only for that line's FETCH, and with the limit that it gave.
  claim before terminals.fetch(name, window) {
    last protocol.parse_line_request returned :fetch(asked, _)
      and asked == window
      and last Keys.identify returned :line(signed_in)
      and signed_in == name
  }

  connection.mark_idle()  // A shutdown doesn't wait for a connection that is between requests.
  greeting = connection.read_line(max_sign_in_size)
  caller = keys.identify(connection.socket, protocol.parse_sign_in(greeting)) catch reason {
    return connection.send("ERR {reason.name}\n")
  }

  connection.send("OK\n")
  loop {
    connection.mark_idle()
    request = connection.read_line(protocol.max_request_size)
    reply = answer(edit connection, caller, request, keys) catch e {
      match e {
        // The client may be speaking another protocol, so its later lines mustn't run as commands.
        Rejection(:unknown) => return connection.send("ERR unknown\n")
        Rejection(reason) => "ERR {reason.name}"
        listener.EndReason(reason) => fail reason
        error.Error(failure) => {
          Log.line("can't use the store: {failure}")
          return connection.send("ERR down\n")
        }
      }
    }

    connection.send("{reply}\n")
  }
}

pub fn send_goodbye(socket: net.Conn, reason: listener.EndReason) {
  match reason {
    :full => _ = Net.write(socket, "ERR busy\n")
    :too_long => _ = Net.write(socket, "ERR too_long\n")
    :draining | :idle | :stopped(_) | :closed | :aborted => {}
  }
}

fn answer(edit connection: listener.Connection, caller: Caller, request: [u8], keys: Keys) -> Text {
  match caller {
    :planner => planning.answer(protocol.parse_planner_request(request), keys)
    :line(name) => terminals.answer(edit connection, protocol.parse_line_request(request), name)
  }
}
