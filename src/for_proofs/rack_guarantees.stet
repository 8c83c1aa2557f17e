// Why RACK shows what's on the spare rack, and no scrapped tray is loaded. As with the carts, the
// rack is found by working back from the flight's load.
part of state

// How many trays of the meal count as being on the flight's rack now.
spec fn State.confirmed_spares(self, id: FlightId, meal: Meal) -> Int {
  flight = @flights.row(id) else return 0
  racks.count(flight.load.spares, meal) - rack_lemmas.net_change(@unconfirmed_run(id), meal)
}

// **RACK.** A flight's rack starts empty. Unless it's scrapped, it changes only as the flight's
// instructions are confirmed.
spec fn State.racks_what_is_confirmed(self, before: State) -> Bool {
  every id: FlightId {
    @flights.row(id) is none or every meal: Meal { @racks_confirmation(before, id, meal) }
  }
}

spec fn State.racks_confirmation(self, before: State, id: FlightId, meal: Meal) -> Bool {
  was = before.confirmed_spares(id, meal)
  instruction = @confirmed_since(before, id) else return @confirmed_spares(id, meal) == was
  @confirmed_spares(id, meal) == was + loads.rack_change(instruction, meal)
}

// **SCRAP.** The flight's rack is left with just what its unconfirmed instructions need, which is
// no more than it had, and nothing else has changed.
spec fn State.only_scraps(self, id: FlightId, before: State) -> Bool {
  identical(@lines, before.lines)
    and identical(@closed, before.closed)
    and @flights.differs_only_at(before.flights, id)
    and before.flights.row(id) is some(was)
    and @flights.row(id) is some(now)
    and now.differs_only_in_spares(was)
    and every meal: Meal {
      racks.count(now.load.spares, meal) <= racks.count(was.load.spares, meal)
        and if before.is_valid() {
          @confirmed_spares(id, meal) == rack_lemmas.needed(@unconfirmed_run(id), meal)
        }
    }
}

spec fn State.is_scrap_of(self, before: State) -> Bool {
  any id: FlightId { @only_scraps(id, before) }
}

// **No scrapped tray is loaded.** Each unconfirmed instruction that takes a spare tray will find
// one that's still on the rack, or that an earlier one puts there.
spec fn State.has_spares_for_unconfirmed(self) -> Bool {
  every id: FlightId {
    every meal: Meal { @has_spares_for(id, meal) }
  }
}

spec fn State.has_spares_for(self, id: FlightId, meal: Meal) -> Bool {
  rack_lemmas.needed(@unconfirmed_run(id), meal) <= @confirmed_spares(id, meal)
}

pub proof fn new_state_has_spares_for_unconfirmed() { claim State {}.has_spares_for_unconfirmed() }

// ## The rules follow from the store's others

proof fn confirming_racks(before: State, after: State) {
  claim if after.keeps_other_rules(before) and before.has_spares_for_unconfirmed() {
    after.has_spares_for_unconfirmed() and after.racks_what_is_confirmed(before)
  }

  if not after.keeps_other_rules(before) or not before.has_spares_for_unconfirmed() { return }
  prove every id: FlightId {
    every meal: Meal {
      if after.flights.row(id) is not none {
        after.racks_confirmation(before, id, meal) and after.has_spares_for(id, meal)
      }
    }
  } by {
    confirming_racks_meal(before, after, id, meal)
  }
}

proof fn confirming_racks_meal(before: State, after: State, id: FlightId, meal: Meal) {
  require after.keeps_other_rules(before), after.flights.row(id) is not none
  require before.has_spares_for(id, meal)
  claim after.has_spares_for(id, meal), after.racks_confirmation(before, id, meal)

  sent = after.newly_sent(before, id)
  if before.flights.row(id) is some(was) and after.flights.row(id) is some(now) {
    rack_lemmas.run_is_covered(was, now.load, sent, meal)
  }

  rack_lemmas.needs_join(before.unconfirmed_run(id), sent, meal)
  unconfirmed_run_is_a_queue(before, after, id)
  if after.confirmed_since(before, id) is some(instruction) {
    rack_lemmas.needs_join([instruction], after.unconfirmed_run(id), meal)
  }
}
