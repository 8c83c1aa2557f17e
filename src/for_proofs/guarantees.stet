// What holds between flights and lines. `State.rules` has it proved of every change to the store.
part of state

// ## What's true of every state

// A flight's last dispatch tells which line holds its unconfirmed work, and no closed flight is
// open.
spec fn State.is_valid(self) -> Bool {
  @jobs_are_tracked()
    and @dispatches_are_real()
    and every id: FlightId { not @is_closed(id) or @flights.row(id) is none }
}

pub proof fn new_state_is_valid() { claim State {}.is_valid() }

// Each unconfirmed job is for an open flight, whose last dispatch is that job or a later one on the
// same line.
spec fn State.jobs_are_tracked(self) -> Bool {
  every name: LineName {
    every at, job in @line(name).unconfirmed {
      @last_dispatch(job.flight) is some(last)
        and last.line == name
        and last.number > @line(name).last_confirmed + at
    }
  }
}

// Until a flight's last dispatch is confirmed, its line holds a job of that flight by that number.
spec fn State.dispatches_are_real(self) -> Bool {
  every id: FlightId {
    if @last_dispatch(id) is some(last) {
      line = @line(last.line)
      at = last.number - line.last_confirmed - 1
      at < 0 or (at < line.unconfirmed.size and line.unconfirmed[at].flight == id)
    }
  }
}

spec fn State.last_dispatch(self, id: FlightId) -> flights.Dispatch? {
  (try @flights.row(id)).last_dispatch
}

// **One line at a time.** Two lines never hold unconfirmed work for the same flight.
pub proof fn one_line_at_a_time(state: State, id: FlightId, first: LineName, second: LineName) {
  require state.is_valid()
  require state.line(first).holds_work_for(id), state.line(second).holds_work_for(id)
  claim first == second
}

// ## Revising flights

// A flight's plan and target change only by its next revision, which keeps the trays that it needs.
spec fn State.revises_in_turn(self, before: State) -> Bool {
  every id: FlightId {
    if before.flights.row(id) is some(was) and @flights.row(id) is some(now) {
      (identical(now.plan, was.plan) and identical(now.target, was.target))
        or (now.plan.revision == was.plan.revision + 1
          and allocation.keeps_needed_trays(now.plan, was.load.trays, now.target))
    }
  }
}

// A flight that's opened or revised with MIX, no pins and no trays gets an even mix as its target.
spec fn State.mixes_evenly(self, before: State) -> Bool {
  every id: FlightId {
    if @flights.row(id) is some(now)
        and before.flights.row(id)?.plan.revision != now.plan.revision
        and mixing.can_mix_freely(now.plan, now.load.trays) {
      mixing.is_evenly_mixed(now.plan, now.target)
    }
  }
}

// ## Closing flights

// All of the flight's instructions have been sent, and no line has one left to confirm.
spec fn State.is_finished(self, id: FlightId) -> Bool {
  @flights.row(id) is some(flight)
    and not flight.has_unsent_work()
    and every name: LineName { not @line(name).holds_work_for(id) }
}

pub proof fn finished_flight_has_latest_meals(state: State, id: FlightId) {
  require state.is_finished(id)
  claim state.flights.row(id) is some(flight)
    and allocation.fulfills(flight.plan, flight.load.trays)

  if state.flights.row(id) is some(flight) {
    allocation.order_is_ignored(flight.plan, flight.load.trays, flight.target)
  }
}

spec fn State.is_closed(self, id: FlightId) -> Bool { @closed.row(id) is not none }

// **Closing.** A flight is forgotten only once it's finished, and is then closed for good.
spec fn State.closes_only_finished(self, before: State) -> Bool {
  every id: FlightId {
    is_forgotten = before.flights.row(id) is not none and @flights.row(id) is none
    @is_closed(id) == (before.is_closed(id) or is_forgotten)
      and if is_forgotten { before.is_finished(id) }
  }
}

// ## Sending instructions

// **Exactly once, in order.** A flight's load moves by just the instructions that its line has been
// sent under its name since `before`. No other line is sent any, and a new flight has no trays.
spec fn State.sends_what_it_counts(self, before: State) -> Bool {
  every id: FlightId {
    @counts_sent_work(id, before) and @sends_to_own_line(id, before)
  }
}

spec fn State.counts_sent_work(self, id: FlightId, before: State) -> Bool {
  now = @flights.row(id) else return true
  was = before.flights.row(id) else return identical(now.load, Load.new())
  was.reaches(now.load, @sent_since(before, was.plan.line, id))
}

spec fn State.sends_to_own_line(self, id: FlightId, before: State) -> Bool {
  every name: LineName {
    before.flights.row(id)?.plan.line == name or @sent_since(before, name, id).is_empty()
  }
}

spec fn State.sent_since(self, before: State, name: LineName, id: FlightId) -> [Instruction] {
  @line(name).sent_since(before.line(name), id)
}

// No line has changed since `before`, except that this one may have been sent more, and no flight
// has been opened, revised or closed.
spec fn State.only_sends_to(self, name: LineName, before: State) -> Bool {
  identical(@closed, before.closed)
    and @lines.differs_only_at(before.lines, name)
    and @line(name).last_confirmed == before.line(name).last_confirmed
    and before.line(name).unconfirmed.is_prefix_of(@line(name).unconfirmed)
    and every id: FlightId {
      identical(@flights.row(id)?.plan, before.flights.row(id)?.plan)
        and identical(@flights.row(id)?.target, before.flights.row(id)?.target)
    }
}

// If each of two rounds of sending keeps the rule, so do the two together.
proof fn rounds_join(start: State, middle: State, end: State, name: LineName) {
  require middle.only_sends_to(name, start), middle.sends_what_it_counts(start)
  require end.only_sends_to(name, middle), end.sends_what_it_counts(middle)
  claim end.sends_what_it_counts(start)

  prove every id: FlightId {
    every line: LineName {
      end.sent_since(start, line, id)
        == middle.sent_since(start, line, id) + end.sent_since(middle, line, id)
    }
  } by {
    lines.sendings_join(start.line(line), middle.line(line), end.line(line), id)
  }

  prove every id: FlightId { end.counts_sent_work(id, start) } by {
    if start.flights.row(id) is some(first)
        and middle.flights.row(id) is some(second)
        and end.flights.row(id) is some(third) {
      line = first.plan.line
      flights.runs_join(
        first,
        middle.sent_since(start, line, id),
        second,
        end.sent_since(middle, line, id),
        third.load,
      )
    }
  }
}
