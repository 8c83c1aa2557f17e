// Scrapping the trays on a flight's spare rack, with or without a label.
part of state

// Writes off the trays on the flight's rack, but for any that a sent instruction needs.
pub fn State.scrap(edit self, id: FlightId) -> Scrap {
  claim succeeds == ((old self).flights.row(id) is not none)
  claim if succeeds { @only_scraps(id, old self) }

  // Staff are told of every tray that was on the rack, and to throw away exactly those that no
  // longer count.
  claim if succeeds and (old self).is_valid() {
    every meal: Meal {
      racks.count(result.written_off, meal) + racks.count(result.left, meal)
          == (old self).confirmed_spares(id, meal)
        and racks.count(result.left, meal) == @confirmed_spares(id, meal)
    }
  }

  var flight = @flight(id)
  unconfirmed = @unconfirmed_instructions(id)
  written_off = flight.scrap(unconfirmed)
  left = flight.load.rack_before(unconfirmed)
  @flights.put(id, flight)
  Scrap { written_off, left }
}

// Scraps if the label is new to the flight, and returns the reply that's saved under it. Other
// replies are worded after their change, but this one has to be saved along with the scrap.
// Otherwise a crash could come between the two, and nothing could say which trays went.
pub fn State.scrap_once(edit self, id: FlightId, label: Label) -> Text {
  spec is_repeat = (old self).scrap_replies.row((id, label)) is not none
  claim succeeds
    == ((old self).flights.row(id) is not none
      and (is_repeat or (old self).scrap_replies.count_under(id) < max_labels))
  claim if succeeds { @scrap_replies.row((id, label)) == result }

  // **A label scraps once at most.**
  claim if is_repeat or fails { identical(self, old self) } else { @only_scraps(id, old self) }

  _ = @flight(id)
  if @scrap_replies.get((id, label)) is some(reply) { return reply }
  if @scrap_replies.count_under(id) >= max_labels { fail Rejection.full }
  reply = replies.scrap_text(@scrap(id))
  @scrap_replies.insert((id, label), reply)
  reply
}
