// Why LOADED shows what the confirmed instructions leave in the carts. They aren't kept, so a
// slot's meal is found by working back from the flight's load. `State.rules` has it proved that
// this gives the same as following each instruction when it's confirmed.
part of state

// **LOADED.** A flight's slots start empty, and change only as its instructions are confirmed.
spec fn State.loads_what_is_confirmed(self, before: State) -> Bool {
  every id: FlightId {
    @flights.row(id) is none or every slot: Slot { @follows_confirmation(before, id, slot) }
  }
}

spec fn State.follows_confirmation(self, before: State, id: FlightId, slot: Slot) -> Bool {
  was = before.confirmed_meal(id, slot)
  instruction = @confirmed_since(before, id) else return @confirmed_meal(id, slot) == was
  @confirmed_meal(id, slot) == loads.meal_after(instruction, slot, was)
}

// The instruction of this flight that has been confirmed since `before`, if any.
spec fn State.confirmed_since(self, before: State, id: FlightId) -> Instruction? {
  name = (try before.last_dispatch(id)).line
  @line(name).confirmed_since(before.line(name), id)
}

spec fn State.confirmed_meal(self, id: FlightId, slot: Slot) -> Meal? {
  cart_lemmas.meal_before_all(@unconfirmed_run(id), slot, @sent_meal(id, slot))
}

// What the slot will hold once all that was sent has been followed.
spec fn State.sent_meal(self, id: FlightId, slot: Slot) -> Meal? {
  (try @flights.row(id)).load.trays.get(slot)
}

// The flight's unconfirmed instructions, in order.
spec fn State.unconfirmed_run(self, id: FlightId) -> [Instruction] {
  last = @last_dispatch(id) else return []
  @line(last.line).unconfirmed_run(id)
}

// Undoing a flight's unconfirmed instructions loses nothing, since they lead back to its load.
spec fn State.can_redo_unconfirmed(self) -> Bool {
  every id: FlightId {
    every slot: Slot {
      cart_lemmas.can_redo(@unconfirmed_run(id), slot, @sent_meal(id, slot))
    }
  }
}

pub proof fn new_state_can_redo_unconfirmed() { claim State {}.can_redo_unconfirmed() }

// ## The rule follows from the store's others

spec fn State.keeps_other_rules(self, before: State) -> Bool {
  before.is_valid()
    and @is_valid()
    and @sends_what_it_counts(before)
    and every name: LineName { @line(name).is_step_from(before.line(name)) }
}

proof fn confirming_loads(before: State, after: State) {
  claim if after.keeps_other_rules(before) and before.can_redo_unconfirmed() {
    after.can_redo_unconfirmed() and after.loads_what_is_confirmed(before)
  }

  if not after.keeps_other_rules(before) or not before.can_redo_unconfirmed() { return }
  prove every id: FlightId {
    every slot: Slot {
      if after.flights.row(id) is not none {
        after.follows_confirmation(before, id, slot)
          and cart_lemmas.can_redo(after.unconfirmed_run(id), slot, after.sent_meal(id, slot))
      }
    }
  } by {
    confirming_loads_slot(before, after, id, slot)
  }
}

proof fn confirming_loads_slot(before: State, after: State, id: FlightId, slot: Slot) {
  require after.keeps_other_rules(before), after.flights.row(id) is not none
  require cart_lemmas.can_redo(before.unconfirmed_run(id), slot, before.sent_meal(id, slot))
  claim cart_lemmas.can_redo(after.unconfirmed_run(id), slot, after.sent_meal(id, slot))
  claim after.follows_confirmation(before, id, slot)

  sent = after.newly_sent(before, id)
  end = after.sent_meal(id, slot)
  if before.flights.row(id) is some(was) and after.flights.row(id) is some(now) {
    cart_lemmas.run_can_be_undone(was, now.load, sent, slot)
  }

  // Undoing what was just sent gives the earlier load, so sending loads nothing.
  prove cart_lemmas.meal_before_all(sent, slot, end) == before.sent_meal(id, slot)
  cart_lemmas.undoings_join(before.unconfirmed_run(id), sent, slot, end)
  unconfirmed_run_is_a_queue(before, after, id)
}

spec fn State.newly_sent(self, before: State, id: FlightId) -> [Instruction] {
  was = before.flights.row(id) else return []
  @sent_since(before, was.plan.line, id)
}

// A flight's instructions join at the back and leave at the front, even if it changes lines.
proof fn unconfirmed_run_is_a_queue(before: State, after: State, id: FlightId) {
  require after.keeps_other_rules(before)
  claim before.unconfirmed_run(id) + after.newly_sent(before, id)
    == lines.with_first(after.confirmed_since(before, id), after.unconfirmed_run(id))

  prove after.sends_to_own_line(id, before)
  prove every name: LineName {
    before.line(name).unconfirmed_run(id) + after.sent_since(before, name, id) == lines.with_first(
      after.line(name).confirmed_since(before.line(name), id),
      after.line(name).unconfirmed_run(id),
    )
  } by {
    lines.unconfirmed_run_is_a_queue(before.line(name), after.line(name), id)
  }

  only_one_line_has_unconfirmed(before, id)
  only_one_line_has_unconfirmed(after, id)
}

proof fn only_one_line_has_unconfirmed(state: State, id: FlightId) {
  require state.is_valid()
  claim every name: LineName {
    state.last_dispatch(id)?.line == name or state.line(name).unconfirmed_run(id).is_empty()
  }
}
