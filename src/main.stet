// trayqueue --listen HOST:PORT [--data DIR]
//
// Feeds airline meal trays to assembly lines in cart-loading order. README.md has the protocol.
// PLANNER_TOKENS and LINE_TOKENS each hold `name:token` pairs, separated by commas.
import cli
import net
import system
import tasks
import server/listener
import server/saved_state
import ./access { Keys }
import ./lines
import ./loads
import ./planning
import ./state { database }
import ./talk
import ./terminals

// Nothing confirms an instruction but a connection's handler, whose claim says when it may.
claim never uses lines.Line.confirm except [state.State.confirm]
claim never uses state.State.confirm except [terminals.confirm]
claim never uses terminals.confirm except [talk.handle_connection]

// The same goes for sending one, which fixes it for good.
claim never uses lines.Line.send except [state.State.top_up]
claim never uses state.State.top_up except [terminals.fetch]
claim never uses terminals.fetch except [talk.handle_connection]

// And for scrapping a tray.
claim never uses loads.Load.scrap except [state.State.scrap]
claim never uses state.State.scrap except [planning.answer]

// No plan skips the test of memory.
claim never uses state.State.open_or_revise except [state.State.submit_plan]

data Options is cli.Cli {
  listen: net.Address,  // where planners and line terminals connect
  data: cli.File?,      // the folder that holds the queue (data by default)
}

fn serve(address: net.Address, keys: Keys) {
  has_listened = listener.serve(
    address.host,
    address.port,
    talk.options,
    port => Console.line("listening on {address.line_with_port(port)}"),
    connection => talk.handle_connection(edit connection, keys),
    talk.send_goodbye,
  )
  if not has_listened { tasks.quit(1) }
}

// The exit code is 2 for a bad setting, 3 if the data is in use, 4 if it's damaged, and 1 for any
// other failure.
fn main() {
  system.private_file_modes()  // so that this machine's other users can't read what it saves
  options = cli.read<Options>("trayqueue")
  keys = access.keys_from_env()
  data: Path = options.data?.path() else "data"
  with saved_state.Store = database.open_in(data) {
    database.upkeep().run(() => serve(options.listen, keys))
  }
}
