// Decides which slot each requested meal belongs in, disturbing as few trays as it can.
import ./mixing { can_mix_freely, is_evenly_mixed, Mixer }
import ./names { Cabin, CartName, Meal }
import ./plans { Choice, MealCount, meals_for, Plan, Slot, Trays }
import ./rejection { Rejection }

// How many of these trays give that meal to that cabin.
fn served(plan: Plan, trays: Trays, choice: Choice) -> Int {
  trays.count((slot, meal) => meal == choice.meal and plan.cabin_of(slot) == choice.cabin)
}

// Every tray is in a slot of the layout, each cabin has exactly the meals that it asked for, and
// each pinned meal is in its slot.
pub spec fn fulfills(plan: Plan, trays: Trays) -> Bool {
  (every slot, meal in trays {
    plan.cabin_of(slot) is some(cabin) and plan.meals.has(Choice { cabin, meal })
  })
    and (every choice, count in plan.meals { served(plan, trays, choice) == count })
    and every slot, meal in plan.pins { trays.get(slot) == meal }
}

pub spec fn is_possible(plan: Plan) -> Bool {
  plan.fits() and pins_have_slots(plan) and pins_are_counted(plan)
}

spec fn pins_have_slots(plan: Plan) -> Bool {
  every slot, _ in plan.pins { plan.cabin_of(slot) is not none }
}

spec fn pins_are_counted(plan: Plan) -> Bool {
  every choice: Choice {
    served(plan, plan.pins, choice) <= (plan.meals.get(choice) else 0)
  }
}

pub proof fn order_is_ignored(plan: Plan, trays: Trays, target: Trays) {
  require trays == target, fulfills(plan, target)
  claim fulfills(plan, trays)

  permutation_of_equal_maps(trays, target)
}

// Returns what the carts should hold. `sent_trays` is what they'll hold once every sent instruction
// has been followed. It counts the unconfirmed ones too, since those can't be taken back.
pub fn allocate(plan: Plan, sent_trays: Trays) -> Trays fails Rejection {
  claim succeeds == is_possible(plan)
  claim if not plan.fits() {
    fails :overfull
  } else if not pins_have_slots(plan) {
    fails :no_slot
  } else if not pins_are_counted(plan) {
    fails :overpinned
  }

  claim if succeeds { fulfills(plan, result) }
  claim if succeeds { keeps_needed_trays(plan, sent_trays, result) }
  claim if succeeds and can_mix_freely(plan, sent_trays) { is_evenly_mixed(plan, result) }

  slots = plan.loading_order()
  spec layout = slots
  var draft = Draft { plan, target: Map(), unplaced: plan.meals }
  has_every_pin = draft.place_pins()
  keeping_order = if plan.is_mixed { mixing.keeping_order(plan, slots, sent_trays) } else { slots }
  draft.keep_wanted_trays(keeping_order, sent_trays)
  spec kept = draft

  // An even mix depends on starting with empty carts.
  prove if can_mix_freely(plan, sent_trays) { draft.target.is_empty() } by {
    prove has_every_pin
    prove every slot: Slot { not draft.target.has(slot) }
  }

  // The slots of unwanted trays are given away before the empty ones, since one swap then does the
  // work of a removal and an addition.
  if plan.is_mixed {
    draft.spread(sent_trays)
  } else {
    draft.fill(slots.filter(slot => sent_trays.has(slot)) + slots)
  }

  proof all_placed_if_they_fit(draft, layout)
  if draft.unplaced.any((_, count) => count > 0) { fail Rejection.overfull }
  if plan.pins.any((slot, _) => plan.cabin_of(slot) is none) { fail Rejection.no_slot }
  if not has_every_pin { fail Rejection.overpinned }
  proof needed_trays_stay(kept, draft, sent_trays)
  draft.target
}

// A tray loses its slot only if that's pinned, or its cabin doesn't need it: every slot there
// that's to have that meal is pinned, or has it already.
pub spec fn keeps_needed_trays(plan: Plan, sent_trays: Trays, target: Trays) -> Bool {
  every slot, meal in sent_trays {
    if plan.cabin_of(slot) is some(cabin) and target.get(slot) != meal {
      plan.pins.has(slot) or needs_no_more(plan, sent_trays, target, Choice { cabin, meal })
    }
  }
}

spec fn needs_no_more(plan: Plan, sent_trays: Trays, target: Trays, choice: Choice) -> Bool {
  every slot, meal in target {
    if meal == choice.meal and plan.cabin_of(slot) == choice.cabin {
      plan.pins.has(slot) or sent_trays.get(slot) == meal
    }
  }
}

type Draft { plan: Plan, target: Trays, unplaced: Map<Choice, MealCount> }
  claim every slot, meal in @target {
    @plan.cabin_of(slot) is some(cabin) and @plan.meals.has(Choice { cabin, meal })
  }
  claim every choice: Choice {
    served(@plan, @target, choice) + (@unplaced.get(choice) else 0)
      == (@plan.meals.get(choice) else 0)
  }
  claim every cabin: Cabin {
    occupied(@plan, @target, cabin) + meals_for(@unplaced, cabin) == meals_for(@plan.meals, cabin)
  }

// How many of the cabin's slots have a tray.
spec fn occupied(plan: Plan, trays: Trays, cabin: Cabin) -> Int {
  trays.count((slot, _) => plan.cabin_of(slot) == cabin)
}

// Returns false at the first pin that has no slot, or that its cabin has no meal left for.
fn Draft.place_pins(edit self) -> Bool {
  proved require @target.is_empty()
  claim identical(@plan, old @plan)
  claim result == (pins_have_slots(@plan) and pins_are_counted(@plan))
  claim if result {
    every slot: Slot { @target.get(slot) == @plan.pins.get(slot) }
  }

  pins = @plan.pins.entry_list()
  for at, pin in pins {
    invariant identical(@plan, old @plan)
    invariant @target.entry_list() == pins[..at]

    @offer(pin.key, pin.value)
    if not @target.has(pin.key) { return false }
  }

  true
}

fn Draft.keep_wanted_trays(edit self, slots: [Slot], sent_trays: Trays) {
  claim @only_adds_to(old self)
  claim every slot, meal in @target { (old @target).has(slot) or sent_trays.get(slot) == meal }
  claim every slot in slots { @keeps_if_needed(slot, sent_trays) }

  for at, slot in slots {
    invariant @only_adds_to(old self)
    invariant every kept, meal in @target {
      (old @target).has(kept) or sent_trays.get(kept) == meal
    }

    invariant every earlier in slots[..at] { @keeps_if_needed(earlier, sent_trays) }

    if sent_trays.get(slot) is some(meal) { @offer(slot, meal) }
  }
}

spec fn Draft.keeps_if_needed(self, slot: Slot, sent_trays: Trays) -> Bool {
  if sent_trays.get(slot) is some(meal) and @needs(slot, meal) { @target.has(slot) }
}

// Gives each of these slots, if it's free, to the first meal that its cabin still needs.
fn Draft.fill(edit self, slots: [Slot]) {
  claim @only_adds_to(old self)
  claim every slot in slots { @fills_if_needed(slot) }

  for at, slot in slots {
    invariant @only_adds_to(old self)
    invariant every earlier in slots[..at] { @fills_if_needed(earlier) }

    if @first_unplaced_for(slot) is some(meal) { @offer(slot, meal) }
  }
}

// Gives the missing meals the slots that MIX prefers, finishing each meal before the next.
fn Draft.spread(edit self, sent_trays: Trays) {
  claim @only_adds_to(old self)
  claim every slot: Slot { @fills_if_needed(slot) }
  spec starts_empty = (old @target).is_empty() and sent_trays.is_empty()
  claim if starts_empty { is_evenly_mixed(@plan, @target) }

  var mixer = Mixer(@plan, @target, sent_trays)
  choices = @unplaced.keys()
  for at, choice in choices {
    invariant @only_adds_to(old self), mixer.tracks(@plan, @target)
    invariant every earlier in choices[..at] { @is_done_with(earlier) }
    invariant if starts_empty { mixer.is_even() }
    invariant every later in choices[at..] { @unplaced.get(later) == (old @unplaced).get(later) }

    prove if starts_empty { mixer.is_dealing_evenly(choice) } by {
      prove served(@plan, @target, choice) == 0
      mixing.dealing_starts_evenly(mixer, @plan, @target, choice)
    }

    @spread_meal(choice, edit mixer, sent_trays)
  }
}

fn Draft.spread_meal(edit self, choice: Choice, edit mixer: Mixer, sent_trays: Trays) {
  proved require mixer.tracks(@plan, @target)
  claim @only_adds_to(old self), mixer.tracks(@plan, @target), @is_done_with(choice)
  claim every other: Choice {
    other == choice or @unplaced.get(other) == (old @unplaced).get(other)
  }

  claim if sent_trays.is_empty() and (old mixer).is_dealing_evenly(choice) { mixer.is_even() }

  while (@unplaced.get(choice) else 0) > 0 {
    invariant @only_adds_to(old self), mixer.tracks(@plan, @target)
    invariant every other: Choice {
      other == choice or @unplaced.get(other) == (old @unplaced).get(other)
    }

    invariant if sent_trays.is_empty() and (old mixer).is_dealing_evenly(choice) {
      mixer.is_dealing_evenly(choice)
    }

    slot = mixer.take_slot(choice, sent_trays) else return
    prove @plan.cabin_of(slot) == choice.cabin and not @target.has(slot)
    spec before = self
    @offer(slot, choice.meal)

    // The offer is always taken, so the target gains just the tray that the mixer has counted.
    prove @only_adds_to(before)
    prove @target.entry_list()
      == before.target.entry_list() + [MapEntry { key: slot, value: choice.meal }]
    prove every name: CartName {
      every meal: Meal {
        mixing.count_in(@target, name, meal)
          == mixing.count_in(before.target, name, meal)
            + Int(slot.cart == name and meal == choice.meal)
      }
    }

    prove mixer.tracks(@plan, @target)
  }
}

// The meal has all its slots, or its cabin has no more.
spec fn Draft.is_done_with(self, choice: Choice) -> Bool {
  (@unplaced.get(choice) else 0) == 0
    or every slot: Slot { @plan.cabin_of(slot) != choice.cabin or @target.has(slot) }
}

spec fn Draft.fills_if_needed(self, slot: Slot) -> Bool {
  @target.has(slot)
    or every choice, count in @unplaced { count == 0 or @plan.cabin_of(slot) != choice.cabin }
}

// Slots are never taken back, and are only given to meals that were needed.
spec fn Draft.only_adds_to(self, before: Draft) -> Bool {
  identical(@plan, before.plan)
    and (every slot, meal in before.target { @target.get(slot) == meal })
    and (every slot, meal in @target { before.target.has(slot) or before.needs(slot, meal) })
    and every choice, count in @unplaced { count <= (before.unplaced.get(choice) else 0) }
}

// Whether the slot's cabin has another of that meal to place.
spec fn Draft.needs(self, slot: Slot, meal: Meal) -> Bool {
  @plan.cabin_of(slot) is some(cabin) and (@unplaced.get(Choice { cabin, meal }) else 0) > 0
}

// Gives the slot to the meal, if the slot is free and its cabin needs another of those.
fn Draft.offer(edit self, slot: Slot, meal: Meal) {
  choice = Choice { cabin: @plan.cabin_of(slot) else return, meal }
  count = @unplaced.get(choice) else return
  if count == 0 or @target.has(slot) { return }
  @unplaced[choice] = count - 1
  @target[slot] = meal
}

fn Draft.first_unplaced_for(self, slot: Slot) -> Meal? {
  cabin = try @plan.cabin_of(slot)
  for choice, count in @unplaced {
    if count > 0 and choice.cabin == cabin { return choice.meal }
  }

  none
}

// ## Why a needed tray keeps its slot

// A tray is passed over only when its meal has all its slots, so that meal gets no more afterward.
proof fn needed_trays_stay(kept: Draft, filled: Draft, sent_trays: Trays) {
  require every slot, meal in kept.target {
    kept.plan.pins.has(slot) or sent_trays.get(slot) == meal
  }

  require every slot: Slot { kept.keeps_if_needed(slot, sent_trays) }
  require filled.only_adds_to(kept)
  claim keeps_needed_trays(filled.plan, sent_trays, filled.target)
}

// ## Why a plan is overfull only if it doesn't fit

// A meal is left over only if its cabin is full, and then the cabin has more meals than slots.
proof fn all_placed_if_they_fit(draft: Draft, slots: [Slot]) {
  require lists_layout(draft.plan, slots), every slot in slots { draft.fills_if_needed(slot) }
  claim draft.plan.fits() == every _, count in draft.unplaced { count == 0 }

  prove every cabin: Cabin {
    occupied(draft.plan, draft.target, cabin) <= draft.plan.slots_for(cabin)
  } by {
    never_overfilled(draft.plan, slots, draft.target, cabin)
  }

  prove every choice, count in draft.unplaced {
    if count > 0 {
      meals_for(draft.plan.meals, choice.cabin) > draft.plan.slots_for(choice.cabin)
    }
  } by {
    full_cabin(draft.plan, slots, draft.target, choice.cabin)
  }
}

spec fn lists_layout(plan: Plan, slots: [Slot]) -> Bool {
  plan.is_in_order(slots)
    and (every slot: Slot { slots.has(slot) == (plan.cabin_of(slot) is not none) })
    and every cabin: Cabin { plan.count_serving(slots, cabin) == plan.slots_for(cabin) }
}

proof fn never_overfilled(plan: Plan, slots: [Slot], trays: Trays, cabin: Cabin) {
  require lists_layout(plan, slots)
  claim occupied(plan, trays, cabin) <= plan.slots_for(cabin)

  held = trays.entry_list().filter(tray => plan.cabin_of(tray.key) == cabin)
  pigeonhole(held, tray => tray.key, slots.filter(slot => plan.cabin_of(slot) == cabin))
}

proof fn full_cabin(plan: Plan, slots: [Slot], trays: Trays, cabin: Cabin) {
  require lists_layout(plan, slots)
  require every slot in slots {
    if plan.cabin_of(slot) == cabin { trays.has(slot) }
  }

  claim occupied(plan, trays, cabin) >= plan.slots_for(cabin)

  held = trays.entry_list().filter(tray => plan.cabin_of(tray.key) == cabin)
  pigeonhole(
    slots.filter(slot => plan.cabin_of(slot) == cabin),
    slot => slot,
    held.map(tray => tray.key),
  )
}
