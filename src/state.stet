// The stored data, and the changes that can be made to it.
import server/saved_state
import server/store
import ./names { FlightId }
import ./plans { Plan }
import ./rejection { Rejection }

const max_open_flights = 5_000

pub type State { flights: store.Table<FlightId, Plan> = store.Table() }

pub State is store.Tables

pub const database = saved_state.Database<State>.new()

pub State is saved_state.Stored {
  fn rules(_before: State, _after: State, edit _tx: saved_state.Tx) {}
}

// Opens a flight, or revises it. Revisions count up from 1, so a planner can't overwrite one that
// they haven't seen. Sending the latest plan again does nothing, which makes a retry safe.
pub fn State.submit_plan(edit self, id: FlightId, plan: Plan) {
  if @flights.get(id) is some(current) {
    if plan.is_same_as(current) { return }
    if plan.revision - 1 != current.revision { fail Rejection.stale }
  } else {
    if plan.revision != 1 { fail Rejection.stale }
    if @flights.size() >= max_open_flights { fail Rejection.full }
  }

  @flights.put(id, plan)
}
