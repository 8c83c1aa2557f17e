// The stored data, and the changes that can be made to it.
part state/accepting, state/sending
part for_proofs/cart_guarantees, for_proofs/guarantees, for_proofs/rack_guarantees

import server/saved_state
import server/store
import ./allocation
import ./flights { Flight, max_labels }
import ./for_proofs/cart_lemmas
import ./for_proofs/rack_lemmas
import ./lines { Line, Unconfirmed }
import ./loads { Instruction, Load }
import ./memory
import ./mixing
import ./names { FlightId, Label, LineName, Meal }
import ./plans { Plan, Slot, Trays }
import ./racks { Rack, Scrap }
import ./rejection { Rejection }
import ./replies

data FlightIndexes {
  queue: store.Index<(LineName, Moment)>,  // Those with unsent work, by their line and departure.
  memory: store.Index<Text>,               // This adds up each `memory.Usage`.
}

FlightIndexes is store.Indexes<FlightId, Flight> {
  fn add_keys(edit self, _id: FlightId, flight: Flight) {
    if flight.has_unsent_work() { @queue.add((flight.plan.line, flight.plan.departure)) }
    @memory.add_amount(memory.Usage.held.name, memory.held(flight))
    @memory.add_amount(memory.Usage.reserved.name, memory.reserved(flight))
  }
}

pub type State {
  flights: store.Table<FlightId, Flight, store.InMemory, FlightIndexes> = store.Table(),
  lines: store.Table<LineName, Line> = store.Table(),

  // When each flight was closed. Without this, a late copy of its plan would have it built again.
  closed: store.Table<FlightId, Moment> = store.Table(),

  // The reply to each SCRAP that had a label, until its flight is closed.
  scrap_replies: store.Table<(FlightId, Label), Text> = store.Table(),

  // The number in each line's latest CONFIRM. Only `confirm` writes this, which is how the rules
  // tell a confirmation from any other change.
  receipts: store.Table<LineName, Int, store.Unsaved> = store.Table(),
}

pub State is store.Tables

pub const database = saved_state.Database<State>.new()

pub fn State.new() -> State { State {} }

pub State is saved_state.Stored {
  // This runs after every change, and nothing is saved if a rule is broken.
  fn rules(before: State, after: State, edit tx: saved_state.Tx) {
    lines_continue = after.lines.all_changes(before.lines, (_, was, now) => {
      (now else Line.new()).continues(was else Line.new())
    })

    kept = tx.keeps_rule("a sent instruction is never changed or renumbered", lines_continue)
    proved require kept

    has_receipts = after.lines.all_changes(before.lines, (name, was, now) => {
      (now else Line.new()).confirms_only(after.receipts.get(name), was else Line.new())
    })

    kept_sequence =
      tx.keeps_rule("an instruction is forgotten only when it's confirmed", has_receipts)
    proved require kept_sequence

    labels_last = after.scrap_replies.all_changes(before.scrap_replies, ((id, _), was, _) => {
      was is none or not after.flights.has(id)
    })

    kept_labels = tx.keeps_rule("a label keeps its reply while its flight is open", labels_last)
    proved require kept_labels

    // These are proved of every change, and aren't tested as it runs.
    if not tx.skips_proof {
      proved require if before.is_valid() { after.is_valid() }
      proved require if before.is_valid() { after.closes_only_finished(before) }
      proved require after.sends_what_it_counts(before) or after.is_scrap_of(before)
      proved require after.revises_in_turn(before)
      proved require after.mixes_evenly(before)
      proved require every name: LineName { after.line(name).is_step_from(before.line(name)) }
      proof confirming_loads(before, after)
      proved require if before.is_valid() and before.can_redo_unconfirmed() {
        after.can_redo_unconfirmed() and after.loads_what_is_confirmed(before)
      }

      proof confirming_racks(before, after)
      proved require if before.is_valid() and before.has_spares_for_unconfirmed() {
        after.has_spares_for_unconfirmed()
          and (after.racks_what_is_confirmed(before) or after.is_scrap_of(before))
      }
    }
  }
}

pub fn State.flight(self, id: FlightId) -> Flight {
  @flights.get(id) else fail if @closed.has(id) { Rejection.closed } else { Rejection.missing }
}

pub fn State.open_flights(self) -> List<FlightId> { @flights.all().keys() }

// Some of a flight's work is unsent, or all is sent but some is unconfirmed, or all is confirmed.
pub type Progress = queued | sent | ready

pub fn State.progress(self, flight: Flight) -> Progress {
  // **Ready.** A flight is ready exactly when all of its instructions are sent and confirmed.
  claim (result is :queued) == flight.has_unsent_work()
  claim every id: FlightId {
    if @is_valid() and identical(@flights.row(id), some(flight)) {
      (result is :ready) == @is_finished(id)
    }
  }

  if flight.has_unsent_work() { return :queued }
  if @line_at_work(flight) is none { :ready } else { :sent }
}

// The flight's instructions that are sent and unconfirmed, lowest number first.
pub fn State.unconfirmed(self, id: FlightId) -> List<Unconfirmed> {
  claim succeeds == (@flights.row(id) is not none)

  // **SENT.** It has exactly the jobs that any line holds for the flight, each with its number.
  claim if succeeds and @is_valid() {
    every entry: Unconfirmed {
      result.has(entry) == @line(entry.line).holds(entry.number, id, entry.instruction)
    }
  }

  claim if succeeds {
    result.strictly_sorted((first, second) => first.number < second.number)
  }

  claim if succeeds and @is_valid() {
    result.map(entry => entry.instruction) == @unconfirmed_run(id)
  }

  name = @line_at_work(@flight(id)) else return []
  line = @line(name)
  var entries = List<Unconfirmed>()
  for at, job in line.unconfirmed {
    invariant every entry: Unconfirmed {
      entries.has(entry)
        == (entry.line == name
          and entry.number <= line.last_confirmed + at
          and line.holds(entry.number, id, entry.instruction))
    }

    invariant entries.map(entry => entry.instruction)
      == line.unconfirmed[..at].filter(held => held.flight == id).map(held => held.instruction)

    if job.flight == id {
      entries.push(Unconfirmed {
        line: name,
        number: line.number_at(at),
        instruction: job.instruction,
      })
    }
  }

  entries
}

fn State.unconfirmed_instructions(self, id: FlightId) -> List<Instruction> {
  @unconfirmed(id).map(entry => entry.instruction)
}

// What the flight's confirmed instructions leave in its carts. Those aren't kept, so this starts
// from the load, which counts all that was sent, and undoes the rest.
pub fn State.confirmed_trays(self, id: FlightId) -> Trays {
  claim succeeds == (@flights.row(id) is not none)
  claim if succeeds and @is_valid() {
    every slot: Slot { result.get(slot) == @confirmed_meal(id, slot) }
  }

  var trays = @flight(id).load.trays
  unconfirmed = @unconfirmed_instructions(id)
  for at, instruction in reverse unconfirmed {
    invariant every slot: Slot {
      trays.get(slot) == cart_lemmas.meal_before_all(unconfirmed[at..], slot, @sent_meal(id, slot))
    }

    loads.undo(edit trays, instruction)
  }

  trays
}

// What's on the flight's spare rack now. Like `confirmed_trays`, this undoes what's unconfirmed.
pub fn State.confirmed_rack(self, id: FlightId) -> Rack {
  claim succeeds == (@flights.row(id) is not none)
  claim if succeeds and @is_valid() {
    every meal: Meal { racks.count(result, meal) == @confirmed_spares(id, meal) }
  }

  @flight(id).load.rack_before(@unconfirmed_instructions(id))
}

// Writes off the trays on that rack, but for any that a sent instruction needs.
pub fn State.scrap(edit self, id: FlightId) -> Scrap {
  claim succeeds == ((old self).flights.row(id) is not none)
  claim if succeeds { @only_scraps(id, old self) }

  // Staff are told of every tray that was on the rack, and to throw away exactly those that no
  // longer count.
  claim if succeeds and (old self).is_valid() {
    every meal: Meal {
      racks.count(result.written_off, meal) + racks.count(result.left, meal)
          == (old self).confirmed_spares(id, meal)
        and racks.count(result.left, meal) == @confirmed_spares(id, meal)
    }
  }

  var flight = @flight(id)
  unconfirmed = @unconfirmed_instructions(id)
  written_off = flight.scrap(unconfirmed)
  left = flight.load.rack_before(unconfirmed)
  @flights.put(id, flight)
  Scrap { written_off, left }
}

// Scraps if the label is new to the flight, and returns the reply that's saved under it.
pub fn State.scrap_once(edit self, id: FlightId, label: Label) -> Text {
  spec is_repeat = (old self).scrap_replies.row((id, label)) is not none
  claim succeeds
    == ((old self).flights.row(id) is not none
      and (is_repeat or (old self).scrap_replies.count_under(id) < max_labels))
  claim if succeeds { @scrap_replies.row((id, label)) == result }

  // **A label scraps once at most.**
  claim if is_repeat or fails { identical(self, old self) } else { @only_scraps(id, old self) }

  _ = @flight(id)
  if @scrap_replies.get((id, label)) is some(reply) { return reply }
  if @scrap_replies.count_under(id) >= max_labels { fail Rejection.full }
  reply = replies.scrap_text(@scrap(id))
  @scrap_replies.insert((id, label), reply)
  reply
}

// Forgets a flight whose carts are ready. Closing it again does nothing, so a retry is safe.
pub fn State.close_flight(edit self, id: FlightId, now: Moment) {
  claim if (old self).is_valid() {
    succeeds == ((old self).is_closed(id) or (old self).is_finished(id))
  }

  claim if succeeds { @is_closed(id) }

  if @closed.has(id) { return }
  if @progress(@flight(id)) is not :ready { fail Rejection.unready }
  @flights.remove(id)
  _ = @scrap_replies.remove_range(:under(id))
  @closed.insert(id, now)
}

pub fn State.line(self, name: LineName) -> Line { @lines.get(name) else Line.new() }

// The line that has yet to confirm some of the flight's instructions, if there is one.
fn State.line_at_work(self, flight: Flight) -> LineName? {
  claim every id: FlightId {
    if @is_valid() and identical(@flights.row(id), some(flight)) {
      every name: LineName { (result == name) == @line(name).holds_work_for(id) }
    }
  }

  dispatch = try flight.last_dispatch
  if @line(dispatch.line).last_confirmed < dispatch.number { dispatch.line } else { none }
}
