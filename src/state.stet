// The stored data. Each part in state/ does one job with it, and those in for_proofs/ define what's
// proved of it.
part state/accepting, state/closing, state/reporting, state/rules, state/scrapping, state/sending
part for_proofs/cart_guarantees, for_proofs/guarantees, for_proofs/rack_guarantees

import server/saved_state
import server/store
import ./allocation
import ./flights { Flight, max_labels }
import ./for_proofs/cart_lemmas
import ./for_proofs/rack_lemmas
import ./lines { Line, Unconfirmed }
import ./loads { Instruction, Load }
import ./memory
import ./mixing
import ./names { FlightId, Label, LineName, Meal }
import ./plans { Plan, Slot, Trays }
import ./racks { Rack, Scrap }
import ./rejection { Rejection }
import ./replies

data FlightIndexes {
  queue: store.Index<(LineName, Moment)>,  // Those with unsent work, by their line and departure.
  memory: store.Index<Text>,               // This adds up each `memory.Usage`.
}

FlightIndexes is store.Indexes<FlightId, Flight> {
  fn add_keys(edit self, _id: FlightId, flight: Flight) {
    if flight.has_unsent_work() { @queue.add((flight.plan.line, flight.plan.departure)) }
    @memory.add_amount(memory.Usage.held.name, memory.held(flight))
    @memory.add_amount(memory.Usage.reserved.name, memory.reserved(flight))
  }
}

pub type State {
  flights: store.Table<FlightId, Flight, store.InMemory, FlightIndexes> = store.Table(),
  lines: store.Table<LineName, Line> = store.Table(),

  // When each flight was closed. Without this, a late copy of its plan would have it built again.
  closed: store.Table<FlightId, Moment> = store.Table(),

  // The reply to each SCRAP that had a label, until its flight is closed.
  scrap_replies: store.Table<(FlightId, Label), Text> = store.Table(),

  // The number in each line's latest CONFIRM. Only `confirm` writes this, which is how the rules
  // tell a confirmation from any other change.
  receipts: store.Table<LineName, Int, store.Unsaved> = store.Table(),
}

pub State is store.Tables

pub const database = saved_state.Database<State>.new()

pub fn State.new() -> State { State {} }

pub fn State.flight(self, id: FlightId) -> Flight {
  @flights.get(id) else fail if @closed.has(id) { Rejection.closed } else { Rejection.missing }
}

pub fn State.open_flights(self) -> List<FlightId> { @flights.all().keys() }

pub fn State.line(self, name: LineName) -> Line { @lines.get(name) else Line.new() }

// The line that has yet to confirm some of the flight's instructions, if there is one.
fn State.line_at_work(self, flight: Flight) -> LineName? {
  claim every id: FlightId {
    if @is_valid() and identical(@flights.row(id), some(flight)) {
      every name: LineName { (result == name) == @line(name).holds_work_for(id) }
    }
  }

  dispatch = try flight.last_dispatch
  if @line(dispatch.line).last_confirmed < dispatch.number { dispatch.line } else { none }
}
