// What SENT, LOADED and RACK show of a flight.
part of state

// The flight's instructions that are sent and unconfirmed, lowest number first.
pub fn State.unconfirmed(self, id: FlightId) -> List<Unconfirmed> {
  claim succeeds == (@flights.row(id) is not none)

  // **SENT.** It has exactly the jobs that any line holds for the flight, each with its number.
  claim if succeeds and @is_valid() {
    every entry: Unconfirmed {
      result.has(entry) == @line(entry.line).holds(entry.number, id, entry.instruction)
    }
  }

  claim if succeeds {
    result.strictly_sorted((first, second) => first.number < second.number)
  }

  claim if succeeds and @is_valid() {
    result.map(entry => entry.instruction) == @unconfirmed_run(id)
  }

  name = @line_at_work(@flight(id)) else return []
  line = @line(name)
  var entries = List<Unconfirmed>()
  for at, job in line.unconfirmed {
    invariant every entry: Unconfirmed {
      entries.has(entry)
        == (entry.line == name
          and entry.number <= line.last_confirmed + at
          and line.holds(entry.number, id, entry.instruction))
    }

    invariant entries.map(entry => entry.instruction)
      == line.unconfirmed[..at].filter(held => held.flight == id).map(held => held.instruction)

    if job.flight == id {
      entries.push(Unconfirmed {
        line: name,
        number: line.number_at(at),
        instruction: job.instruction,
      })
    }
  }

  entries
}

fn State.unconfirmed_instructions(self, id: FlightId) -> List<Instruction> {
  @unconfirmed(id).map(entry => entry.instruction)
}

// What the flight's confirmed instructions leave in its carts. Those aren't kept, so this starts
// from the load, which counts all that was sent, and undoes the rest.
pub fn State.confirmed_trays(self, id: FlightId) -> Trays {
  claim succeeds == (@flights.row(id) is not none)
  claim if succeeds and @is_valid() {
    every slot: Slot { result.get(slot) == @confirmed_meal(id, slot) }
  }

  var trays = @flight(id).load.trays
  unconfirmed = @unconfirmed_instructions(id)
  for at, instruction in reverse unconfirmed {
    invariant every slot: Slot {
      trays.get(slot) == cart_lemmas.meal_before_all(unconfirmed[at..], slot, @sent_meal(id, slot))
    }

    loads.undo(edit trays, instruction)
  }

  trays
}

// What's on the flight's spare rack now. Like `confirmed_trays`, this undoes what's unconfirmed.
pub fn State.confirmed_rack(self, id: FlightId) -> Rack {
  claim succeeds == (@flights.row(id) is not none)
  claim if succeeds and @is_valid() {
    every meal: Meal { racks.count(result, meal) == @confirmed_spares(id, meal) }
  }

  @flight(id).load.rack_before(@unconfirmed_instructions(id))
}
