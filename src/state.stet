// The stored data, and the changes that can be made to it.
part for_proofs/cart_guarantees, for_proofs/guarantees, for_proofs/rack_guarantees

import server/saved_state
import server/store
import ./allocation
import ./flights { Flight, max_labels }
import ./for_proofs/cart_lemmas
import ./for_proofs/rack_lemmas
import ./lines { Line, Unconfirmed }
import ./loads { Instruction, Load }
import ./memory
import ./mixing
import ./names { FlightId, Label, LineName, Meal }
import ./plans { Plan, Slot, Trays }
import ./racks { Rack, Scrap }
import ./rejection { Rejection }
import ./replies

const max_open_flights = 5_000

data FlightIndexes {
  queue: store.Index<(LineName, Moment)>,  // Those with unsent work, by their line and departure.
  memory: store.Index<Text>,               // This adds up each `memory.Usage`.
}

FlightIndexes is store.Indexes<FlightId, Flight> {
  fn add_keys(edit self, _id: FlightId, flight: Flight) {
    if flight.has_unsent_work() { @queue.add((flight.plan.line, flight.plan.departure)) }
    @memory.add_amount(memory.Usage.held.name, memory.held(flight))
    @memory.add_amount(memory.Usage.reserved.name, memory.reserved(flight))
  }
}

pub type State {
  flights: store.Table<FlightId, Flight, store.InMemory, FlightIndexes> = store.Table(),
  lines: store.Table<LineName, Line> = store.Table(),

  // When each flight was closed. Without this, a late copy of its plan would have it built again.
  closed: store.Table<FlightId, Moment> = store.Table(),

  // The reply to each SCRAP that had a label, until its flight is closed.
  scrap_replies: store.Table<(FlightId, Label), Text> = store.Table(),

  // The number in each line's latest CONFIRM. Only `confirm` writes this, which is how the rules
  // tell a confirmation from any other change.
  receipts: store.Table<LineName, Int, store.Unsaved> = store.Table(),
}

pub State is store.Tables

pub const database = saved_state.Database<State>.new()

pub fn State.new() -> State { State {} }

pub State is saved_state.Stored {
  // This runs after every change, and nothing is saved if a rule is broken.
  fn rules(before: State, after: State, edit tx: saved_state.Tx) {
    lines_continue = after.lines.all_changes(before.lines, (_, was, now) => {
      (now else Line.new()).continues(was else Line.new())
    })

    kept = tx.keeps_rule("a sent instruction is never changed or renumbered", lines_continue)
    proved require kept

    has_receipts = after.lines.all_changes(before.lines, (name, was, now) => {
      (now else Line.new()).confirms_only(after.receipts.get(name), was else Line.new())
    })

    kept_sequence =
      tx.keeps_rule("an instruction is forgotten only when it's confirmed", has_receipts)
    proved require kept_sequence

    labels_last = after.scrap_replies.all_changes(before.scrap_replies, ((id, _), was, _) => {
      was is none or not after.flights.has(id)
    })

    kept_labels = tx.keeps_rule("a label keeps its reply while its flight is open", labels_last)
    proved require kept_labels

    // These are proved of every change, and aren't tested as it runs.
    if not tx.skips_proof {
      proved require if before.is_valid() { after.is_valid() }
      proved require if before.is_valid() { after.closes_only_finished(before) }
      proved require after.sends_what_it_counts(before) or after.is_scrap_of(before)
      proved require after.revises_in_turn(before)
      proved require after.mixes_evenly(before)
      proved require every name: LineName { after.line(name).is_step_from(before.line(name)) }
      proof confirming_loads(before, after)
      proved require if before.is_valid() and before.can_redo_unconfirmed() {
        after.can_redo_unconfirmed() and after.loads_what_is_confirmed(before)
      }

      proof confirming_racks(before, after)
      proved require if before.is_valid() and before.has_spares_for_unconfirmed() {
        after.has_spares_for_unconfirmed()
          and (after.racks_what_is_confirmed(before) or after.is_scrap_of(before))
      }
    }
  }
}

// ## Flights

pub fn State.flight(self, id: FlightId) -> Flight {
  @flights.get(id) else fail if @closed.has(id) { Rejection.closed } else { Rejection.missing }
}

pub fn State.open_flights(self) -> List<FlightId> { @flights.all().keys() }

pub fn State.memory_held(self) -> Size { @flights.sum_by(it => it.memory, memory.Usage.held.name) }

// The most that the open flights can come to take, until another plan is accepted.
fn State.memory_needed(self) -> Int {
  @memory_held() + @flights.sum_by(it => it.memory, memory.Usage.reserved.name)
}

// Opens or revises the flight, unless that would take memory that lines may need. That shows only
// after the edit, which the store then undoes. With no reading, there's no limit.
pub fn State.submit_plan(edit self, id: FlightId, plan: Plan, reading: memory.Reading?) {
  spec is_new = (old self).flights.row(id) is none
  claim succeeds
    == ((old self).should_accept(id, plan)
      and (@memory_needed() <= (old self).memory_needed()
        or if reading is some(room) {
          @memory_needed() <= room.allowance(if is_new { :new_flight } else { :revision })
        }))

  // A retry is never refused for lack of memory.
  claim if (old self).flights.row(id) is some(flight) and plan.is_same_as(flight.plan) { succeeds }
  claim if succeeds {
    @flights.row(id) is some(flight) and plan.is_same_as(flight.plan)
  }

  kind: memory.PlanKind = if @flights.has(id) { :revision } else { :new_flight }
  before = @memory_needed()
  @open_or_revise(id, plan)
  if reading is some(room) and @memory_needed() > max(before, room.allowance(kind)) {
    fail Rejection.full
  }
}

// Sending the latest plan again does nothing, so a retry is safe.
fn State.open_or_revise(edit self, id: FlightId, plan: Plan) {
  claim succeeds == (old self).should_accept(id, plan)
  claim @flights.differs_only_at(old @flights, id)
  claim if succeeds {
    @flights.row(id) is some(flight) and plan.is_same_as(flight.plan)
  }

  var flight = @flights.get(id) else return @open_flight(id, plan)
  if plan.is_same_as(flight.plan) { return }
  flight.revise(plan)
  @flights.put(id, flight)
}

// The plan is a retry, or else its meals and pins fit, and it's either the flight's next revision
// or the first of a new flight that there's room for.
spec fn State.should_accept(self, id: FlightId, plan: Plan) -> Bool {
  if @flights.row(id) is some(flight) {
    plan.is_same_as(flight.plan)
      or (allocation.is_possible(plan) and plan.revision == flight.plan.revision + 1)
  } else {
    allocation.is_possible(plan)
      and plan.revision == 1
      and not @is_closed(id)
      and @flights.size() < max_open_flights
  }
}

fn State.open_flight(edit self, id: FlightId, plan: Plan) {
  if @closed.has(id) { fail Rejection.closed }
  if @flights.size() >= max_open_flights { fail Rejection.full }
  @flights.insert(id, Flight(plan))
}

// Some of a flight's work is unsent, or all is sent but some is unconfirmed, or all is confirmed.
pub type Progress = queued | sent | ready

pub fn State.progress(self, flight: Flight) -> Progress {
  // **Ready.** A flight is ready exactly when all of its instructions are sent and confirmed.
  claim (result is :queued) == flight.has_unsent_work()
  claim every id: FlightId {
    if @is_valid() and identical(@flights.row(id), some(flight)) {
      (result is :ready) == @is_finished(id)
    }
  }

  if flight.has_unsent_work() { return :queued }
  if @line_at_work(flight) is none { :ready } else { :sent }
}

// The flight's instructions that are sent and unconfirmed, lowest number first.
pub fn State.unconfirmed(self, id: FlightId) -> List<Unconfirmed> {
  claim succeeds == (@flights.row(id) is not none)

  // **SENT.** It has exactly the jobs that any line holds for the flight, each with its number.
  claim if succeeds and @is_valid() {
    every entry: Unconfirmed {
      result.has(entry) == @line(entry.line).holds(entry.number, id, entry.instruction)
    }
  }

  claim if succeeds {
    result.strictly_sorted((first, second) => first.number < second.number)
  }

  claim if succeeds and @is_valid() {
    result.map(entry => entry.instruction) == @unconfirmed_run(id)
  }

  name = @line_at_work(@flight(id)) else return []
  line = @line(name)
  var entries = List<Unconfirmed>()
  for at, job in line.unconfirmed {
    invariant every entry: Unconfirmed {
      entries.has(entry)
        == (entry.line == name
          and entry.number <= line.last_confirmed + at
          and line.holds(entry.number, id, entry.instruction))
    }

    invariant entries.map(entry => entry.instruction)
      == line.unconfirmed[..at].filter(held => held.flight == id).map(held => held.instruction)

    if job.flight == id {
      entries.push(Unconfirmed {
        line: name,
        number: line.number_at(at),
        instruction: job.instruction,
      })
    }
  }

  entries
}

fn State.unconfirmed_instructions(self, id: FlightId) -> List<Instruction> {
  @unconfirmed(id).map(entry => entry.instruction)
}

// What the flight's confirmed instructions leave in its carts. Those aren't kept, so this starts
// from the load, which counts all that was sent, and undoes the rest.
pub fn State.confirmed_trays(self, id: FlightId) -> Trays {
  claim succeeds == (@flights.row(id) is not none)
  claim if succeeds and @is_valid() {
    every slot: Slot { result.get(slot) == @confirmed_meal(id, slot) }
  }

  var trays = @flight(id).load.trays
  unconfirmed = @unconfirmed_instructions(id)
  for at, instruction in reverse unconfirmed {
    invariant every slot: Slot {
      trays.get(slot) == cart_lemmas.meal_before_all(unconfirmed[at..], slot, @sent_meal(id, slot))
    }

    loads.undo(edit trays, instruction)
  }

  trays
}

// What's on the flight's spare rack now. Like `confirmed_trays`, this undoes what's unconfirmed.
pub fn State.confirmed_rack(self, id: FlightId) -> Rack {
  claim succeeds == (@flights.row(id) is not none)
  claim if succeeds and @is_valid() {
    every meal: Meal { racks.count(result, meal) == @confirmed_spares(id, meal) }
  }

  @flight(id).load.rack_before(@unconfirmed_instructions(id))
}

// Writes off the trays on that rack, but for any that a sent instruction needs.
pub fn State.scrap(edit self, id: FlightId) -> Scrap {
  claim succeeds == ((old self).flights.row(id) is not none)
  claim if succeeds { @only_scraps(id, old self) }

  // Staff are told of every tray that was on the rack, and to throw away exactly those that no
  // longer count.
  claim if succeeds and (old self).is_valid() {
    every meal: Meal {
      racks.count(result.written_off, meal) + racks.count(result.left, meal)
          == (old self).confirmed_spares(id, meal)
        and racks.count(result.left, meal) == @confirmed_spares(id, meal)
    }
  }

  var flight = @flight(id)
  unconfirmed = @unconfirmed_instructions(id)
  written_off = flight.scrap(unconfirmed)
  left = flight.load.rack_before(unconfirmed)
  @flights.put(id, flight)
  Scrap { written_off, left }
}

// Scraps if the label is new to the flight, and returns the reply that's saved under it.
pub fn State.scrap_once(edit self, id: FlightId, label: Label) -> Text {
  spec is_repeat = (old self).scrap_replies.row((id, label)) is not none
  claim succeeds
    == ((old self).flights.row(id) is not none
      and (is_repeat or (old self).scrap_replies.count_under(id) < max_labels))
  claim if succeeds { @scrap_replies.row((id, label)) == result }

  // **A label scraps once at most.**
  claim if is_repeat or fails { identical(self, old self) } else { @only_scraps(id, old self) }

  _ = @flight(id)
  if @scrap_replies.get((id, label)) is some(reply) { return reply }
  if @scrap_replies.count_under(id) >= max_labels { fail Rejection.full }
  reply = replies.scrap_text(@scrap(id))
  @scrap_replies.insert((id, label), reply)
  reply
}

// Forgets a flight whose carts are ready. Closing it again does nothing, so a retry is safe.
pub fn State.close_flight(edit self, id: FlightId, now: Moment) {
  claim if (old self).is_valid() {
    succeeds == ((old self).is_closed(id) or (old self).is_finished(id))
  }

  claim if succeeds { @is_closed(id) }

  if @closed.has(id) { return }
  if @progress(@flight(id)) is not :ready { fail Rejection.unready }
  @flights.remove(id)
  _ = @scrap_replies.remove_range(:under(id))
  @closed.insert(id, now)
}

// ## Lines

pub fn State.line(self, name: LineName) -> Line { @lines.get(name) else Line.new() }

pub fn State.has_work_for(self, name: LineName) -> Bool {
  claim result == (@line(name).unconfirmed.size > 0 or any id: FlightId { @can_send(id, name) })

  not @line(name).unconfirmed.is_empty() or @next_flight(name) is not none
}

pub fn State.can_top_up(self, name: LineName, window: Size) -> Bool {
  claim result
    == (@line(name).unconfirmed.size < window and any id: FlightId { @can_send(id, name) })

  @line(name).unconfirmed.size < window and @next_flight(name) is not none
}

// Sends the line more instructions, until it has `window` to confirm or there are no more.
pub fn State.top_up(edit self, name: LineName, window: Size) {
  claim @line(name).unconfirmed.size >= window or every id: FlightId { not @can_send(id, name) }
  claim @only_sends_to(name, old self), @sends_what_it_counts(old self)
  claim if (old self).is_valid() { @is_valid() }

  // **Unsent work stays free.** A line isn't sent more than it asks for.
  claim @line(name).unconfirmed.size <= max(window, (old self).line(name).unconfirmed.size)

  while @line(name).unconfirmed.size < window and @next_flight(name) is some(id) {
    // Each round sends one flight's work, and the store's rules hold between rounds.
    invariant @only_sends_to(name, old self), @sends_what_it_counts(old self)
    invariant if (old self).is_valid() { @is_valid() }

    spec middle = self
    @dispatch(id, name, window)
    proof rounds_join(old self, middle, self, name)
  }
}

fn State.dispatch(edit self, id: FlightId, name: LineName, window: Size) {
  proved require @can_send(id, name)
  claim @line(name).unconfirmed.size <= max(window, (old self).line(name).unconfirmed.size)
  claim @only_sends_to(name, old self), @sends_what_it_counts(old self)
  claim if (old self).is_valid() { @is_valid() }

  var flight = @flights.get(id) else panic("the queue lists only open flights")
  var line = @line(name)
  flight.dispatch(id, edit line, name, window)
  @flights.put(id, flight)
  @lines.put(name, line)
}

pub fn State.confirm(edit self, name: LineName, number: Int) {
  spec was = (old self).line(name)
  claim succeeds == (number <= was.last_confirmed + 1 and number <= was.last_sent())
  claim if succeeds {
    @line(name).last_confirmed == max(number, was.last_confirmed)
  }

  claim every other: LineName { other == name or @line(other) == (old self).line(other) }
  claim if (old self).is_valid() { @is_valid() }

  var line = @line(name)
  line.confirm(number)
  @lines.put(name, line)
  @receipts.put(name, number)
}

// The line's next instruction is for the earliest flight that it can work on. A flight that was
// moved here waits until its previous line has finished, because two lines could otherwise follow
// its instructions out of order.
fn State.next_flight(self, name: LineName) -> FlightId? {
  claim if result is some(id) {
    @can_send(id, name)
  } else {
    every id: FlightId { not @can_send(id, name) }
  }

  for row in @flights.all_by(it => it.queue).under(name) {
    if (@line_at_work(row.value()) else name) == name { return row.key() }
  }

  none
}

// The flight has unsent work for this line, and no other line is at work on it.
spec fn State.can_send(self, id: FlightId, name: LineName) -> Bool {
  @flights.row(id) is some(flight)
    and flight.plan.line == name
    and flight.has_unsent_work()
    and (@line_at_work(flight) else name) == name
}

// The line that has yet to confirm some of the flight's instructions, if there is one.
fn State.line_at_work(self, flight: Flight) -> LineName? {
  claim every id: FlightId {
    if @is_valid() and identical(@flights.row(id), some(flight)) {
      every name: LineName { (result == name) == @line(name).holds_work_for(id) }
    }
  }

  dispatch = try flight.last_dispatch
  if @line(dispatch.line).last_confirmed < dispatch.number { dispatch.line } else { none }
}
