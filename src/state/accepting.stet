// Accepting a plan, which opens or revises a flight.
part of state

const max_open_flights = 5_000

// Opens or revises the flight, unless that would take memory that lines may need. That shows only
// after the edit, which the store then undoes. With no reading, there's no limit.
pub fn State.submit_plan(edit self, id: FlightId, plan: Plan, reading: memory.Reading?) {
  spec is_new = (old self).flights.row(id) is none
  claim succeeds
    == ((old self).should_accept(id, plan)
      and (@memory_needed() <= (old self).memory_needed()
        or if reading is some(room) {
          @memory_needed() <= room.allowance(if is_new { :new_flight } else { :revision })
        }))

  // A retry is never refused for lack of memory.
  claim if (old self).flights.row(id) is some(flight) and plan.is_same_as(flight.plan) { succeeds }
  claim if succeeds {
    @flights.row(id) is some(flight) and plan.is_same_as(flight.plan)
  }

  kind: memory.PlanKind = if @flights.has(id) { :revision } else { :new_flight }
  before = @memory_needed()
  @open_or_revise(id, plan)
  if reading is some(room) and @memory_needed() > max(before, room.allowance(kind)) {
    fail Rejection.full
  }
}

// Sending the latest plan again does nothing, so a retry is safe.
fn State.open_or_revise(edit self, id: FlightId, plan: Plan) {
  claim succeeds == (old self).should_accept(id, plan)
  claim @flights.differs_only_at(old @flights, id)
  claim if succeeds {
    @flights.row(id) is some(flight) and plan.is_same_as(flight.plan)
  }

  var flight = @flights.get(id) else return @open_flight(id, plan)
  if plan.is_same_as(flight.plan) { return }
  flight.revise(plan)
  @flights.put(id, flight)
}

// The plan is a retry, or else its meals and pins fit, and it's either the flight's next revision
// or the first of a new flight that there's room for.
spec fn State.should_accept(self, id: FlightId, plan: Plan) -> Bool {
  if @flights.row(id) is some(flight) {
    plan.is_same_as(flight.plan)
      or (allocation.is_possible(plan) and plan.revision == flight.plan.revision + 1)
  } else {
    allocation.is_possible(plan)
      and plan.revision == 1
      and not @is_closed(id)
      and @flights.size() < max_open_flights
  }
}

fn State.open_flight(edit self, id: FlightId, plan: Plan) {
  if @closed.has(id) { fail Rejection.closed }
  if @flights.size() >= max_open_flights { fail Rejection.full }
  @flights.insert(id, Flight(plan))
}

// ## The open flights' memory

pub fn State.memory_held(self) -> Size { @flights.sum_by(it => it.memory, memory.Usage.held.name) }

// The most that the open flights can come to take, until another plan is accepted.
fn State.memory_needed(self) -> Int {
  @memory_held() + @flights.sum_by(it => it.memory, memory.Usage.reserved.name)
}
