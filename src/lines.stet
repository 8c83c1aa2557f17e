// An assembly line's sequence of instructions. They're numbered from 1, across all its flights.
// An instruction is sent once the line has fetched it, and for good. From then until the line
// confirms it, it's also unconfirmed.
import server/store
import ./loads { Instruction }
import ./names { FlightId, LineName }
import ./rejection { Rejection }

pub data Job { flight: FlightId, instruction: Instruction }

// An unconfirmed instruction, with the line that it was sent to and its number there.
pub data Unconfirmed { line: LineName, number: Int, instruction: Instruction }

// An instruction is forgotten once it's confirmed, but its number is never used again.
pub type Line {
  pub readonly last_confirmed: Size = 0,
  pub readonly unconfirmed: List<Job> = [],  // These were sent, and have the numbers that follow.
}

pub Line is store.Row

pub fn Line.new() -> Line { Line {} }

pub fn Line.last_sent(self) -> Int { @last_confirmed + @unconfirmed.size }

// The number of the instruction at that position in `unconfirmed`.
pub fn Line.number_at(self, at: Int) -> Int { @last_confirmed + 1 + at }

// Whether the line has yet to confirm some of the flight's instructions.
pub spec fn Line.holds_work_for(self, id: FlightId) -> Bool {
  any job in @unconfirmed { job.flight == id }
}

// The line was sent the flight's instruction with that number, and has yet to confirm it.
pub spec fn Line.holds(self, number: Int, id: FlightId, instruction: Instruction) -> Bool {
  @unconfirmed.get(number - @last_confirmed - 1) is some(job)
    and job.flight == id
    and job.instruction == instruction
}

// The line is as it was `before`, but for any jobs of this flight at its end.
pub spec fn Line.only_gains(self, before: Line, id: FlightId) -> Bool {
  @last_confirmed == before.last_confirmed
    and before.unconfirmed.is_prefix_of(@unconfirmed)
    and every at in before.unconfirmed.size..@unconfirmed.size { @unconfirmed[at].flight == id }
}

// The flight's instructions that have been given numbers since `before`, in that order.
pub spec fn Line.sent_since(self, before: Line, id: FlightId) -> [Instruction] {
  first_new = min(max(before.last_sent() - @last_confirmed, 0), @unconfirmed.size)
  @unconfirmed[first_new..].filter(job => job.flight == id).map(job => job.instruction)
}

// Gives the job the next number.
pub fn Line.send(edit self, job: Job) {
  claim @last_confirmed == old @last_confirmed and @unconfirmed == old @unconfirmed + [job]

  @unconfirmed.push(job)
}

// Confirming an instruction again does nothing, so a retry is safe.
pub fn Line.confirm(edit self, number: Int) fails Rejection {
  // **In sequence.** A line can't skip an instruction, or confirm one that it wasn't sent.
  claim succeeds == (number <= old @last_confirmed + 1 and number <= (old self).last_sent())
  claim @last_confirmed
    == if succeeds { max(number, old @last_confirmed) } else { old @last_confirmed }
  claim @last_sent() == (old self).last_sent()
  claim @unconfirmed == (old @unconfirmed)[@last_confirmed - old @last_confirmed..]

  if number <= @last_confirmed { return }
  if number > @last_sent() { fail Rejection.unsent }
  if number > @last_confirmed + 1 { fail Rejection.sequence }
  _ = @unconfirmed.remove(0)
  @last_confirmed += 1
}

// Each instruction that had been sent has since been confirmed, or is the same and has the same
// number.
pub fn Line.continues(self, before: Line) -> Bool {
  newly_confirmed = @last_confirmed - before.last_confirmed
  newly_confirmed >= 0 and every at, job in before.unconfirmed {
    at < newly_confirmed or @unconfirmed.get(at - newly_confirmed) == job
  }
}

// Nothing has been confirmed since `before`, except perhaps the next instruction in sequence, if
// the receipt has its number.
pub fn Line.confirms_only(self, receipt: Int?, before: Line) -> Bool {
  newly_confirmed = @last_confirmed - before.last_confirmed
  newly_confirmed == 0 or (newly_confirmed == 1 and receipt == @last_confirmed)
}

// What was sent over two periods with no confirmation is what was sent in each, in order.
pub proof fn sendings_join(start: Line, middle: Line, end: Line, id: FlightId) {
  require start.last_confirmed == middle.last_confirmed, middle.last_confirmed == end.last_confirmed
  require start.unconfirmed.is_prefix_of(middle.unconfirmed),
    middle.unconfirmed.is_prefix_of(end.unconfirmed)
  claim end.sent_since(start, id) == middle.sent_since(start, id) + end.sent_since(middle, id)
}

// ## For the proofs of SENT, LOADED, RACK and SCRAP

// The flight's instructions that the line has yet to confirm, in order.
pub spec fn Line.unconfirmed_run(self, id: FlightId) -> [Instruction] {
  @unconfirmed.filter(job => job.flight == id).map(job => job.instruction)
}

// The line is as it was `before`, but for any new jobs and at most one confirmation.
pub spec fn Line.is_step_from(self, before: Line) -> Bool {
  @continues(before) and @last_confirmed <= min(before.last_confirmed + 1, before.last_sent())
}

// The instruction that was confirmed in that step, if it's one of this flight's.
pub spec fn Line.confirmed_since(self, before: Line, id: FlightId) -> Instruction? {
  job = try before.unconfirmed.first()
  if job.flight == id and @last_confirmed > before.last_confirmed { job.instruction } else { none }
}

pub spec fn with_first(first: Instruction?, rest: [Instruction]) -> [Instruction] {
  if first is some(instruction) { [instruction] + rest } else { rest }
}

pub proof fn unconfirmed_run_is_a_queue(before: Line, after: Line, id: FlightId) {
  require after.is_step_from(before)
  claim before.unconfirmed_run(id) + after.sent_since(before, id)
    == with_first(after.confirmed_since(before, id), after.unconfirmed_run(id))

  kept = before.unconfirmed[after.last_confirmed - before.last_confirmed..]
  prove after.unconfirmed == kept + after.unconfirmed[kept.size..]
}
