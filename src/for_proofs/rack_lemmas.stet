// For proofs: what a run of instructions does to one meal's trays on the spare rack.
import ../flights { Flight }
import ../loads { Instruction, Load, rack_change }
import ../names { Meal }
import ../racks

pub spec fn net_change(run: [Instruction], meal: Meal) -> Int {
  run.sum(instruction => rack_change(instruction, meal))
}

// The fewest trays that the rack can start with, if the run is never to reach for one that isn't
// there.
pub spec fn needed(run: [Instruction], meal: Meal) -> Int {
  claim result >= 0, result + net_change(run, meal) >= 0

  if run.is_empty() { return 0 }
  max(needed(run[..run.size - 1], meal), -net_change(run, meal))
}

// That many are enough at every step, and with one fewer the rack would run out.
pub proof fn needed_is_just_enough(run: [Instruction], meal: Meal) {
  decreases run.size
  claim every done in 0..=run.size { needed(run, meal) + net_change(run[..done], meal) >= 0 }
  claim any done in 0..=run.size { needed(run, meal) + net_change(run[..done], meal) == 0 }

  if run.size > 0 { needed_is_just_enough(run[..run.size - 1], meal) }
}

// A second run can use what the first leaves.
pub proof fn needs_join(first: [Instruction], second: [Instruction], meal: Meal) {
  decreases second.size
  claim net_change(first + second, meal) == net_change(first, meal) + net_change(second, meal)
  claim needed(first + second, meal)
    == max(needed(first, meal), needed(second, meal) - net_change(first, meal))

  if second.size > 0 { needs_join(first, second[..second.size - 1], meal) }
}

// A flight's rack covers the instructions that it's sent, and then counts them.
pub proof fn run_is_covered(flight: Flight, load: Load, run: [Instruction], meal: Meal) {
  require flight.reaches(load, run)
  decreases run.size

  spec start = racks.count(flight.load.spares, meal)
  claim racks.count(load.spares, meal) == start + net_change(run, meal)
  claim needed(run, meal) <= start

  if run.last() is some(last) {
    rest = run[..run.size - 1]
    prove every previous: Load {
      if flight.reaches(previous, rest) {
        racks.count(previous.spares, meal) == start + net_change(rest, meal)
          and needed(rest, meal) <= start
      }
    } by {
      run_is_covered(flight, previous, rest, meal)
    }
  }
}
