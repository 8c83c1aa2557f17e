// A flight: its latest plan, and where its trays will be once the sent instructions are followed.
import server/store
import ./allocation { fulfills, is_possible, keeps_needed_trays }
import ./lines { Job, Line }
import ./loads { builds, Instruction, Load }
import ./mixing { can_mix_freely, is_evenly_mixed }
import ./names { FlightId, LineName, Meal }
import ./plans { Plan, Slot, Trays }
import ./racks { Rack }
import ./rejection { Rejection }
import ./sequencing { distance, has_unused, is_needed, lacks_meal }

pub const max_labels = 100  // How many labels the SCRAPs of one flight may have.

// The line that an instruction was sent to, and its number there.
pub data Dispatch { line: LineName, number: Int }

pub type Flight {
  pub readonly plan: Plan,
  pub readonly target: Trays,  // What the carts should hold in the end.
  pub readonly load: Load,     // This counts every instruction that was sent, confirmed or not.
  pub last_dispatch: Dispatch? = none,
}
  claim fulfills(@plan, @target)

pub Flight is store.Row

pub fn Flight.new(plan: Plan) -> Flight fails Rejection {
  claim succeeds == (plan.revision == 1 and is_possible(plan))
  claim if succeeds {
    identical(result.plan, plan) and identical(result.load, Load.new())
  }

  claim if succeeds and can_mix_freely(plan, Map()) { is_evenly_mixed(plan, result.target) }

  if plan.revision != 1 { fail Rejection.stale }
  Flight { plan, target: allocation.allocate(plan, Map()), load: Load.new() }
}

// Revisions count up by one, so a planner can't overwrite one that they haven't seen.
pub fn Flight.revise(edit self, plan: Plan) fails Rejection {
  claim succeeds == (plan.revision == old @plan.revision + 1 and is_possible(plan))
  claim identical(@plan, if succeeds { plan } else { old @plan })
  claim identical(@load, old @load)

  // **Necessary changes.** A revision leaves each tray that's still needed in its slot, unless
  // another meal is pinned there.
  claim if succeeds { keeps_needed_trays(plan, @load.trays, @target) }
  claim if succeeds and can_mix_freely(plan, @load.trays) { is_evenly_mixed(plan, @target) }

  if plan.revision - 1 != @plan.revision { fail Rejection.stale }
  target = allocation.allocate(plan, @load.trays)
  @plan = plan
  @target = target
}

pub fn Flight.scrap(edit self, unconfirmed: [Instruction]) -> Rack { @load.scrap(unconfirmed) }

pub spec fn Flight.differs_only_in_spares(self, other: Flight) -> Bool {
  identical(@plan, other.plan)
    and identical(@target, other.target)
    and identical(@load.trays, other.load.trays)
    and @last_dispatch == other.last_dispatch
}

pub fn Flight.has_unsent_work(self) -> Bool { @load.trays != @target }

// With the trays at `load`, the instruction can be followed, puts a wrong slot right, and keeps the
// two rules below.
spec fn Flight.calls_for(self, instruction: Instruction, load: Load) -> Bool {
  load.can_follow(instruction)
    and is_needed(instruction, load.trays, @target)
    and @keeps_loading_order(instruction, load)
    and @reuses_trays(instruction, load)
}

// **Loading order.** While a slot lacks its meal, no later one is filled and no leftover is
// removed.
spec fn Flight.keeps_loading_order(self, instruction: Instruction, load: Load) -> Bool {
  every slot: Slot {
    if lacks_meal(load.trays, @target, slot) {
      instruction is not :remove(_, _) and not @plan.loads_before(slot, instruction.destination())
    }
  }
}

// **Reuse.** A tray is built only if every finished one of that meal is already where it's wanted.
spec fn Flight.reuses_trays(self, instruction: Instruction, load: Load) -> Bool {
  every meal: Meal {
    if builds(instruction, meal) { not has_unused(load, @target, meal) }
  }
}

// Following these instructions, once each and in order, takes the flight's load to `load`, and each
// is called for when its turn comes.
pub spec fn Flight.reaches(self, load: Load, instructions: [Instruction]) -> Bool {
  last = instructions.last() else return identical(load, @load)
  any previous: Load {
    @reaches(previous, instructions[..instructions.size - 1])
      and @calls_for(last, previous)
      and load.results_from(previous, last)
  }
}

// Returns the next instruction, and from then on takes it that a line will follow it.
pub fn Flight.take_instruction(edit self) -> Instruction? {
  claim identical(@plan, old @plan), identical(@target, old @target)
  claim @last_dispatch == old @last_dispatch
  claim (result is not none) == (old self).has_unsent_work()

  // The load is what the instructions make it, and each one is right when its turn comes.
  claim if result is some(instruction) {
    (old self).calls_for(instruction, old @load) and @load.results_from(old @load, instruction)
  } else {
    identical(@load, old @load)
  }

  // **The latest meals.** The instructions run out only when the carts hold exactly those.
  claim if result is none { fulfills(@plan, @load.trays) }

  // They do run out, unless the flight is revised again.
  claim if result is not none {
    0 <= distance(@load.trays, @target) < distance(old @load.trays, old @target)
  }

  instruction = sequencing.next_instruction(@load, @target, @plan.loading_order()) else {
    proof allocation.order_is_ignored(@plan, @load.trays, @target)
    return none
  }

  spec before = @load.trays
  @load.follow(instruction)
  proof sequencing.progress(@target, before, @load.trays, instruction.destination())
  instruction
}

// Sends the line this flight's instructions, until it has `window` to confirm or there are no more.
pub fn Flight.dispatch(edit self, id: FlightId, edit line: Line, name: LineName, window: Size) {
  claim identical(@plan, old @plan), identical(@target, old @target)
  claim line.unconfirmed.size >= window or not @has_unsent_work()
  claim line.unconfirmed.size <= max(window, old line.unconfirmed.size)
  claim line.only_gains(old line, id)
  claim (old self).reaches(@load, line.sent_since(old line, id))
  claim @notes_dispatch(old self, name, line, old line)

  while line.unconfirmed.size < window and @take_instruction() is some(instruction) {
    invariant identical(@plan, old @plan), identical(@target, old @target)
    invariant line.unconfirmed.size <= max(window, old line.unconfirmed.size)
    invariant line.only_gains(old line, id)
    invariant (old self).reaches(@load, line.sent_since(old line, id))
    invariant @notes_dispatch(old self, name, line, old line)

    spec sent = line.sent_since(old line, id) + [instruction]
    line.send(Job { flight: id, instruction })
    prove line.sent_since(old line, id) == sent
    @last_dispatch = Dispatch { line: name, number: line.last_sent() }
  }
}

// If the line has been sent anything since it was `was`, the last dispatch is its latest job.
spec fn Flight.notes_dispatch(self, before: Flight, name: LineName, line: Line, was: Line) -> Bool {
  if line.last_sent() == was.last_sent() {
    @last_dispatch == before.last_dispatch
  } else {
    @last_dispatch is some(last) and last.line == name and last.number == line.last_sent()
  }
}

// The first instructions that a line would get if nothing were revised.
pub fn Flight.preview(self, limit: Size) -> List<Instruction> {
  var flight = copy self, unsent = List<Instruction>()
  while unsent.size < limit and flight.take_instruction() is some(instruction) {
    unsent.push(instruction)
  }

  unsent
}

// ## For the proof of `State.top_up`

// One run of instructions can be joined to the next, if there's no revision between them.
pub proof fn runs_join(
  start: Flight,
  first: [Instruction],
  middle: Flight,
  second: [Instruction],
  end: Load,
) {
  require identical(start.plan, middle.plan), identical(start.target, middle.target)
  require start.reaches(middle.load, first), middle.reaches(end, second)
  decreases second.size
  claim start.reaches(end, first + second)

  if second.last() is some(last) {
    rest = second[..second.size - 1]
    prove every previous: Load {
      if middle.reaches(previous, rest) { start.reaches(previous, first + rest) }
    } by {
      runs_join(start, first, middle, rest, previous)
    }
  }
}
