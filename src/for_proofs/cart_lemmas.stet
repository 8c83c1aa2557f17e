// For proofs: what undoing a run of instructions does to one slot. `end` is what the slot holds
// after the run.
import ../flights { Flight }
import ../loads { Instruction, Load, meal_after, meal_before }
import ../names { Meal }
import ../plans { Slot }

pub spec fn meal_before_all(run: [Instruction], slot: Slot, end: Meal?) -> Meal? {
  first = run.first() else return end
  meal_before(first, slot, meal_before_all(run[1..], slot, end))
}

// Once the run is undone, following it again retraces each step.
pub spec fn can_redo(run: [Instruction], slot: Slot, end: Meal?) -> Bool {
  first = run.first() else return true
  meal_after(first, slot, meal_before_all(run, slot, end)) == meal_before_all(run[1..], slot, end)
    and can_redo(run[1..], slot, end)
}

// To undo two runs, undo the second and then the first.
pub proof fn undoings_join(first: [Instruction], second: [Instruction], slot: Slot, end: Meal?) {
  decreases first.size

  spec middle = meal_before_all(second, slot, end)
  claim meal_before_all(first + second, slot, end) == meal_before_all(first, slot, middle)
  claim can_redo(first + second, slot, end)
    == (can_redo(first, slot, middle) and can_redo(second, slot, end))

  if first.size > 0 { undoings_join(first[1..], second, slot, end) }
}

// Undoing the instructions that a flight was sent gives the trays that it had before.
pub proof fn run_can_be_undone(flight: Flight, load: Load, run: [Instruction], slot: Slot) {
  require flight.reaches(load, run)
  decreases run.size
  claim meal_before_all(run, slot, load.trays.get(slot)) == flight.load.trays.get(slot)
  claim can_redo(run, slot, load.trays.get(slot))

  if run.last() is some(last) {
    rest = run[..run.size - 1]
    prove every previous: Load {
      if flight.reaches(previous, rest) {
        meal_before_all(rest, slot, previous.trays.get(slot)) == flight.load.trays.get(slot)
          and can_redo(rest, slot, previous.trays.get(slot))
      }
    } by {
      run_can_be_undone(flight, previous, rest, slot)
    }

    prove run == rest + [last]
    undoings_join(rest, [last], slot, load.trays.get(slot))
  }
}
