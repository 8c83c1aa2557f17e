// Decides which slot each requested meal belongs in, disturbing as few trays as it can.
import ./names { Meal }
import ./plans { Choice, MealCount, Plan, Slot, Trays }
import ./rejection { Rejection }

// How many of these trays give that meal to that cabin.
fn served(plan: Plan, trays: Trays, choice: Choice) -> Int {
  trays.count((slot, meal) => meal == choice.meal and plan.cabin_of(slot) == choice.cabin)
}

// Every tray is in a slot of the layout, and each cabin has exactly the meals that it asked for.
pub spec fn fulfills(plan: Plan, trays: Trays) -> Bool {
  (every slot, meal in trays {
    plan.cabin_of(slot) is some(cabin) and plan.meals.has(Choice { cabin, meal })
  }) and every choice, count in plan.meals { served(plan, trays, choice) == count }
}

pub proof fn order_is_ignored(plan: Plan, trays: Trays, target: Trays) {
  require trays == target, fulfills(plan, target)
  claim fulfills(plan, trays)

  permutation_of_equal_maps(trays, target)
  prove every choice, _ in plan.meals {
    served(plan, trays, choice) == served(plan, target, choice)
  } by {
    permutation_filter(
      trays.entry_list(),
      target.entry_list(),
      entry => entry.value == choice.meal and plan.cabin_of(entry.key) == choice.cabin,
    )
  }
}

// Returns what the carts should hold, given the trays that are in them already.
pub fn allocate(plan: Plan, loaded: Trays) -> Trays fails Rejection {
  claim if succeeds { fulfills(plan, result) }

  slots = plan.loading_order()
  var draft = Draft { plan, target: Map(), unplaced: plan.meals }
  for slot in slots {
    if loaded.get(slot) is some(meal) { draft.offer(slot, meal) }
  }

  // The slots of unwanted trays are given away before the empty ones, since one swap then does the
  // work of a removal and an addition.
  for slot in slots {
    if loaded.has(slot) { draft.fill(slot) }
  }

  for slot in slots { draft.fill(slot) }

  if draft.unplaced.any((_, count) => count > 0) { fail Rejection.overfull }
  draft.target
}

type Draft { plan: Plan, target: Trays, unplaced: Map<Choice, MealCount> }
  claim every slot, meal in @target {
    @plan.cabin_of(slot) is some(cabin) and @plan.meals.has(Choice { cabin, meal })
  }
  claim every choice: Choice {
    served(@plan, @target, choice) + (@unplaced.get(choice) else 0)
      == (@plan.meals.get(choice) else 0)
  }

// Gives the slot to the meal, if the slot is free and its cabin needs another of those.
fn Draft.offer(edit self, slot: Slot, meal: Meal) {
  choice = Choice { cabin: @plan.cabin_of(slot) else return, meal }
  count = @unplaced.get(choice) else return
  if count == 0 or @target.has(slot) { return }
  @unplaced[choice] = count - 1
  @target[slot] = meal
}

// Gives the slot, if it's free, to the first meal that its cabin still needs.
fn Draft.fill(edit self, slot: Slot) {
  if @first_unplaced_for(slot) is some(meal) { @offer(slot, meal) }
}

fn Draft.first_unplaced_for(self, slot: Slot) -> Meal? {
  cabin = try @plan.cabin_of(slot)
  for choice, count in @unplaced {
    if count > 0 and choice.cabin == cabin { return choice.meal }
  }

  none
}
