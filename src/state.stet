// The stored data, and the changes that can be made to it.
import server/saved_state
import server/store
import ./flights { Flight }
import ./names { FlightId }
import ./plans { Plan }
import ./rejection { Rejection }

const max_open_flights = 5_000

pub type State { flights: store.Table<FlightId, Flight> = store.Table() }

pub State is store.Tables

pub const database = saved_state.Database<State>.new()

pub State is saved_state.Stored {
  fn rules(_before: State, _after: State, edit _tx: saved_state.Tx) {}
}

pub fn State.flight(self, id: FlightId) -> Flight { @flights.get(id) else fail Rejection.missing }

pub fn State.open_flights(self) -> List<FlightId> { @flights.all().keys() }

// Opens a flight, or revises it. Sending the latest plan again does nothing, so a retry is safe.
pub fn State.submit_plan(edit self, id: FlightId, plan: Plan) {
  var flight = @flights.get(id) else return @open_flight(id, plan)
  if plan.is_same_as(flight.plan) { return }
  flight.revise(plan)
  @flights.put(id, flight)
}

fn State.open_flight(edit self, id: FlightId, plan: Plan) {
  if @flights.size() >= max_open_flights { fail Rejection.full }
  @flights.insert(id, Flight(plan))
}
