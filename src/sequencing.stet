// Chooses the next instruction that brings a flight's carts closer to their target. Unsent work is
// never stored, so a revision has nothing to cancel: it only changes the target.
import ./loads { builds, Instruction, Load, Source }
import ./names { Meal }
import ./plans { Slot, Trays }

// Trays go in first, in loading order, and leftovers come out last. That way, a tray that's wanted
// elsewhere goes straight there. Returns none once the carts match the target.
pub fn next_instruction(load: Load, target: Trays, loading_order: [Slot]) -> Instruction? {
  proved require every slot, _ in target { loading_order.has(slot) }

  claim if result is none { load.trays == target }
  claim if result is some(next) {
    load.can_follow(next) and is_needed(next, load.trays, target)
  }

  // **Loading order.** A slot isn't filled while one that's loaded before it lacks its meal.
  claim if result is some(next) and next is not :remove(_, _) {
    any at in 0..loading_order.size {
      loading_order[at] == next.destination()
        and every earlier in loading_order[..at] { not lacks_meal(load.trays, target, earlier) }
    }
  }

  claim if result is some(:remove(_, _)) {
    every slot: Slot { not lacks_meal(load.trays, target, slot) }
  }

  // **Reuse.** A tray is built only if every finished one of that meal is already where it's
  // wanted.
  claim every meal: Meal {
    if result is some(next) and builds(next, meal) { not has_unused(load, target, meal) }
  }

  if loading_order.first_where(slot => target.has(slot) and load.trays.get(slot) != target[slot])
      is some(slot) {
    meal = target[slot]
    source = source_of(meal, load, target, loading_order)
    unwanted = load.trays.get(slot) else return :add(slot, meal, source)
    return :swap(slot, unwanted, meal, source)
  }

  slot = try first_tray(load.trays, loading_order, (slot, _) => not target.has(slot))
  :remove(slot, load.trays[slot])
}

// A misplaced tray is used before a spare one, since moving it also saves removing it.
fn source_of(meal: Meal, load: Load, target: Trays, loading_order: [Slot]) -> Source {
  misplaced =
    first_tray(load.trays, loading_order, (slot, held) => held == meal and target.get(slot) != meal)
  if misplaced is some(slot) { return :slot(slot) }
  if load.spares.has(meal) { :spare } else { :new }
}

// Finds a tray that passes the test. Those in slots that the layout no longer has come last.
fn first_tray(trays: Trays, loading_order: [Slot], test: pure fn(Slot, Meal) -> Bool) -> Slot? {
  for slot in loading_order {
    if trays.get(slot) is some(meal) and test(slot, meal) { return slot }
  }

  trays.filter(test).keys().min_by(slot => slot.rank_when_lost())
}

pub spec fn lacks_meal(trays: Trays, target: Trays, slot: Slot) -> Bool {
  target.has(slot) and trays.get(slot) != target.get(slot)
}

pub spec fn has_unused(load: Load, target: Trays, meal: Meal) -> Bool {
  load.spares.has(meal)
    or any slot, held in load.trays { held == meal and target.get(slot) != meal }
}

// The instruction puts a wrong slot right, and doesn't take a tray from one that's right.
pub spec fn is_needed(instruction: Instruction, trays: Trays, target: Trays) -> Bool {
  match instruction {
    :add(slot, meal, source) | :swap(slot, _, meal, source) => target.get(slot) == meal
      and trays.get(slot) != meal
      and if source is :slot(origin) { target.get(origin) != meal }
    :remove(slot, _) => not target.has(slot)
  }
}

// ## Why the instructions run out

// Every instruction lowers this. It either fills a slot and adds at most one tray, or removes one.
pub spec fn distance(trays: Trays, target: Trays) -> Int {
  2 * unfilled(trays, target) + trays.size
}

pub spec fn unfilled(trays: Trays, target: Trays) -> Int {
  target.count((slot, meal) => trays.get(slot) != meal)
}

// If one slot is put right, and no other changes between right and wrong, fewer are unfilled.
pub proof fn progress(target: Trays, before: Trays, after: Trays, corrected: Slot) {
  require every slot, meal in target {
    slot == corrected or (before.get(slot) == meal) == (after.get(slot) == meal)
  }

  require before.get(corrected) != target.get(corrected),
    after.get(corrected) == target.get(corrected)
  claim unfilled(after, target) == unfilled(before, target) - Int(target.has(corrected))
}
