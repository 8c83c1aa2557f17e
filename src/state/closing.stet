// When a flight is ready, and closing it then.
part of state

// Some of a flight's work is unsent, or all is sent but some is unconfirmed, or all is confirmed.
pub type Progress = queued | sent | ready

pub fn State.progress(self, flight: Flight) -> Progress {
  // **Ready.** A flight is ready exactly when all of its instructions are sent and confirmed.
  claim (result is :queued) == flight.has_unsent_work()
  claim every id: FlightId {
    if @is_valid() and identical(@flights.row(id), some(flight)) {
      (result is :ready) == @is_finished(id)
    }
  }

  if flight.has_unsent_work() { return :queued }
  if @line_at_work(flight) is none { :ready } else { :sent }
}

// Forgets a flight whose carts are ready. Closing it again does nothing, so a retry is safe.
pub fn State.close_flight(edit self, id: FlightId, now: Moment) {
  claim if (old self).is_valid() {
    succeeds == ((old self).is_closed(id) or (old self).is_finished(id))
  }

  claim if succeeds { @is_closed(id) }

  if @closed.has(id) { return }
  if @progress(@flight(id)) is not :ready { fail Rejection.unready }
  @flights.remove(id)
  _ = @scrap_replies.remove_range(:under(id))
  @closed.insert(id, now)
}
