// Handles one connection. A write gets its reply only once it's on disk, and a read sees only
// what's on disk.
import error
import net
import server/listener
import server/rules
import ./protocol
import ./rejection { Rejection }
import ./replies
import ./state { database }

const max_request_size = 16 << 10  // The largest plan takes about 14 KB.
const preview_size = 50

pub const options: listener.Options = listener.Options {
  idle_timeout: 10m,
  request_read_timeout: 30s,
  shutdown_timeout: 4s,
  files_per_connection: 0,
}

pub fn handle_connection(edit connection: listener.Connection) {
  loop {
    connection.mark_idle()  // A shutdown doesn't wait for a connection that is between requests.
    request = connection.read_line(max_request_size)
    reply = answer_planner(request) catch e {
      match e {
        // The client may be speaking another protocol, so its later lines mustn't run as commands.
        Rejection(:unknown) => return connection.send("ERR unknown\n")
        Rejection(reason) => "ERR {reason.name}"
        error.Error(failure) => {
          Log.line("can't use the store: {failure}")
          return connection.send("ERR down\n")
        }
      }
    }

    connection.send("{reply}\n")
  }
}

pub fn send_goodbye(socket: net.Conn, reason: listener.EndReason) {
  match reason {
    :full => _ = Net.write(socket, "ERR busy\n")
    :too_long => _ = Net.write(socket, "ERR too_long\n")
    :draining | :idle | :stopped(_) | :closed | :aborted => {}
  }
}

fn answer_planner(request: [u8]) -> Text {
  match protocol.parse_planner_request(request) {
    :plan(id, plan) => {
      database.change(rules.no_caller(), (state, _) => state.submit_plan(id, plan))
      "OK"
    }
    :flights => replies.listing(database.state().open_flights().map(id => "{id}"))
    :show(id) => "OK {replies.plan_text(database.state().flight(id).plan)}"
    :queue(id) => {
      unsent = database.state().flight(id).preview(preview_size)
      replies.listing(unsent.map(replies.instruction_text))
    }
  }
}
