// Sending a line its instructions, and taking its confirmations.
part of state

pub fn State.has_work_for(self, name: LineName) -> Bool {
  claim result == (@line(name).unconfirmed.size > 0 or any id: FlightId { @can_send(id, name) })

  not @line(name).unconfirmed.is_empty() or @next_flight(name) is not none
}

pub fn State.can_top_up(self, name: LineName, window: Size) -> Bool {
  claim result
    == (@line(name).unconfirmed.size < window and any id: FlightId { @can_send(id, name) })

  @line(name).unconfirmed.size < window and @next_flight(name) is not none
}

// Sends the line more instructions, until it has `window` to confirm or there are no more.
pub fn State.top_up(edit self, name: LineName, window: Size) {
  claim @line(name).unconfirmed.size >= window or every id: FlightId { not @can_send(id, name) }
  claim @only_sends_to(name, old self), @sends_what_it_counts(old self)
  claim if (old self).is_valid() { @is_valid() }

  // **Unsent work stays free.** A line isn't sent more than it asks for.
  claim @line(name).unconfirmed.size <= max(window, (old self).line(name).unconfirmed.size)

  while @line(name).unconfirmed.size < window and @next_flight(name) is some(id) {
    // Each round sends one flight's work, and the store's rules hold between rounds.
    invariant @only_sends_to(name, old self), @sends_what_it_counts(old self)
    invariant if (old self).is_valid() { @is_valid() }

    spec middle = self
    @dispatch(id, name, window)
    proof rounds_join(old self, middle, self, name)
  }
}

fn State.dispatch(edit self, id: FlightId, name: LineName, window: Size) {
  proved require @can_send(id, name)
  claim @line(name).unconfirmed.size <= max(window, (old self).line(name).unconfirmed.size)
  claim @only_sends_to(name, old self), @sends_what_it_counts(old self)
  claim if (old self).is_valid() { @is_valid() }

  var flight = @flights.get(id) else panic("the queue lists only open flights")
  var line = @line(name)
  flight.dispatch(id, edit line, name, window)
  @flights.put(id, flight)
  @lines.put(name, line)
}

// The line's next instruction is for the earliest flight that it can work on. A flight that was
// moved here waits until its previous line has finished, because two lines could otherwise follow
// its instructions out of order.
fn State.next_flight(self, name: LineName) -> FlightId? {
  claim if result is some(id) {
    @can_send(id, name)
  } else {
    every id: FlightId { not @can_send(id, name) }
  }

  for row in @flights.all_by(it => it.queue).under(name) {
    if (@line_at_work(row.value()) else name) == name { return row.key() }
  }

  none
}

// The flight has unsent work for this line, and no other line is at work on it.
spec fn State.can_send(self, id: FlightId, name: LineName) -> Bool {
  @flights.row(id) is some(flight)
    and flight.plan.line == name
    and flight.has_unsent_work()
    and (@line_at_work(flight) else name) == name
}

pub fn State.confirm(edit self, name: LineName, number: Int) {
  spec was = (old self).line(name)
  claim succeeds == (number <= was.last_confirmed + 1 and number <= was.last_sent())
  claim if succeeds {
    @line(name).last_confirmed == max(number, was.last_confirmed)
  }

  claim every other: LineName { other == name or @line(other) == (old self).line(other) }
  claim if (old self).is_valid() { @is_valid() }

  var line = @line(name)
  line.confirm(number)
  @lines.put(name, line)
  @receipts.put(name, number)
}
