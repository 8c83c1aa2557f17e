// What holds between flights and lines. `State.rules` has it proved of every change to the store.
part of state

// ## What's true of every state

// A flight's last dispatch tells which line holds its unconfirmed work, and no closed flight is
// open.
spec fn State.is_valid(self) -> Bool {
  @jobs_are_tracked()
    and @dispatches_are_real()
    and every id: FlightId { not @is_closed(id) or @flights.row(id) is none }
}

pub proof fn new_state_is_valid() { claim State {}.is_valid() }

// Each unconfirmed job is for an open flight, whose last dispatch is that job or a later one on the
// same line.
spec fn State.jobs_are_tracked(self) -> Bool {
  every name: LineName {
    every at, job in @line(name).unconfirmed {
      @last_dispatch(job.flight) is some(last)
        and last.line == name
        and last.number > @line(name).last_confirmed + at
    }
  }
}

// Until a flight's last dispatch is confirmed, its line holds a job of that flight by that number.
spec fn State.dispatches_are_real(self) -> Bool {
  every id: FlightId {
    if @last_dispatch(id) is some(last) {
      line = @line(last.line)
      at = last.number - line.last_confirmed - 1
      at < 0 or (at < line.unconfirmed.size and line.unconfirmed[at].flight == id)
    }
  }
}

spec fn State.last_dispatch(self, id: FlightId) -> flights.Dispatch? {
  (try @flights.row(id)).last_dispatch
}

// **One line at a time.** Two lines never hold unconfirmed work for the same flight.
pub proof fn one_line_at_a_time(state: State, id: FlightId, first: LineName, second: LineName) {
  require state.is_valid()
  require state.line(first).holds_work_for(id), state.line(second).holds_work_for(id)
  claim first == second
}

// ## Closing flights

// All of the flight's instructions have been sent, and no line has one left to confirm.
spec fn State.is_finished(self, id: FlightId) -> Bool {
  @flights.row(id) is some(flight)
    and not flight.has_unsent_work()
    and every name: LineName { not @line(name).holds_work_for(id) }
}

pub proof fn finished_flight_has_latest_meals(state: State, id: FlightId) {
  require state.is_finished(id)
  claim state.flights.row(id) is some(flight)
    and allocation.fulfills(flight.plan, flight.load.trays)

  if state.flights.row(id) is some(flight) {
    allocation.order_is_ignored(flight.plan, flight.load.trays, flight.target)
  }
}

spec fn State.is_closed(self, id: FlightId) -> Bool { @closed.row(id) is not none }

// **Closing.** A flight is forgotten only once it's finished, and is then closed for good.
spec fn State.closes_only_finished(self, before: State) -> Bool {
  every id: FlightId {
    is_forgotten = before.flights.row(id) is not none and @flights.row(id) is none
    @is_closed(id) == (before.is_closed(id) or is_forgotten)
      and if is_forgotten { before.is_finished(id) }
  }
}

// ## Sending instructions

// No line has changed since `before`, except that this one may have been sent more, and the same
// flights are open.
spec fn State.only_sends_to(self, name: LineName, before: State) -> Bool {
  identical(@closed, before.closed)
    and @lines.differs_only_at(before.lines, name)
    and @line(name).last_confirmed == before.line(name).last_confirmed
    and before.line(name).unconfirmed.is_prefix_of(@line(name).unconfirmed)
    and every id: FlightId {
      (@flights.row(id) is none) == (before.flights.row(id) is none)
    }
}
