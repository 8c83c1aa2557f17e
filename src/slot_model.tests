// Compares the allocation with a slow model, which follows NOTES.md's rules one tray at a time and
// counts every share afresh.
import random { Rng }
import ./allocation { allocate }
import ./helpers { plan_of }
import ./names { CartName, Meal }
import ./plans { Choice, Plan, Slot, Trays }
import ./rejection { Rejection }

fn layout(plan: Plan) -> List<Slot> {
  plan.carts.keys().flat_map(cart => {
    List.filled_by(plan.carts[cart].size, at => Slot { cart, number: at + 1 })
  })
}

fn choice_at(plan: Plan, slot: Slot, meal: Meal) -> Choice {
  Choice { cabin: plan.carts[slot.cart].cabin, meal }
}

// This is negative if the cabin has too few.
fn surplus(plan: Plan, trays: Trays, choice: Choice) -> Int {
  trays.count((slot, meal) => choice_at(plan, slot, meal) == choice)
    - (plan.meals.get(choice) else 0)
}

// The fraction of the cart that has this meal, or else any meal. It's in sixtieths, which are exact
// for carts of up to six slots.
fn fraction(plan: Plan, trays: Trays, cart: CartName, meal: Meal?) -> Int {
  count = trays.count((slot, held) => slot.cart == cart and (meal is none or meal == held))
  60 * count / plan.carts[cart].size
}

fn model(plan: Plan, sent: Trays) -> Trays {
  slots = layout(plan)
  for choice, _ in plan.meals {
    meals = plan.meals.filter((other, _) => other.cabin == choice.cabin).values().sum()
    room = slots.count(slot => plan.carts[slot.cart].cabin == choice.cabin)
    if meals > room { fail Rejection.overfull }
  }

  if plan.pins.any((slot, _) => not slots.has(slot)) { fail Rejection.no_slot }
  if plan.pins.any((slot, meal) => surplus(plan, plan.pins, choice_at(plan, slot, meal)) > 0) {
    fail Rejection.overpinned
  }

  var given = sent.filter((slot, _) => slots.has(slot))
  for slot, meal in plan.pins { given[slot] = meal }

  loop {
    extra = slots
      .filter(slot => {
        meal = given.get(slot) else return false
        not plan.pins.has(slot) and surplus(plan, given, choice_at(plan, slot, meal)) > 0
      })
      .reversed()
    unwanted = extra.max_by(slot => {
      if plan.is_mixed { fraction(plan, given, slot.cart, given[slot]) } else { 0 }
    }) else break

    given.swap_remove(unwanted)
  }

  for choice, _ in plan.meals {
    while surplus(plan, given, choice) < 0 {
      free =
        slots.filter(slot => plan.carts[slot.cart].cabin == choice.cabin and not given.has(slot))
      best = free.min_by(slot => {
        if not plan.is_mixed { return (not sent.has(slot), 0, 0) }
        share = fraction(plan, given, slot.cart, choice.meal)
        (not sent.has(slot), share, fraction(plan, given, slot.cart, none))
      }) else panic("the meals fit")

      given[best] = choice.meal
    }
  }

  given
}

const menu: List<Text> = ["beef", "veg", "fish"]

// Most of these can be carried out, and some have each fault.
fn random_plan(edit rng: Rng) -> Plan {
  var carts = List<Text>(), counts = List<Text>(), pins = List<Text>(), room = Map<Text, Int>()
  for cart in ["A", "B", "C", "D"] {
    (cabin, size) = (if rng.chance(0.8) { "y" } else { "j" }, rng.below(7))
    if size > 0 { carts.push("{cart}:{cabin}:{size}") }
    room.get_or_insert(cabin, 0) += size
    for number in 1..=6 {
      if rng.chance(if number <= size { 0.1 } else { 0.01 }) {
        pins.push("{cart}:{number}:{menu[rng.below(3)]}")
      }
    }
  }

  for cabin, slots in room {
    for meal in menu {
      if rng.chance(0.9) { counts.push("{cabin}:{meal}:{rng.below(slots / 2 + 1)}") }
    }
  }

  rng.shuffle(edit carts)
  rng.shuffle(edit counts)
  rng.shuffle(edit pins)
  mix = if rng.chance(0.6) { "MIX" } else { "" }
  plan_of(carts.join(" "), "{counts.join(" ")} PINS {pins.join(" ")} {mix}")
}

test "each revision gives out the slots that the model does, or has its error" (seed: u64) {
  var rng = random.new(seed), sent: Trays = Map()
  for _ in 0..50 {
    plan = random_plan(edit rng)
    expected = model(plan, sent) catch error {
      expect allocate(plan, sent) fails actual and actual == error
      continue
    }

    expect allocate(plan, sent) == expected

    // Once everything is sent, dropping a pin or turning MIX on or off causes no work.
    var relaxed = Plan { ..plan, is_mixed: rng.chance(0.5) }
    if rng.choice(plan.pins.keys()) is some(slot) { relaxed.pins.swap_remove(slot) }
    expect allocate(relaxed, expected) == expected

    // Some of the work is sent before the next revision.
    for slot in layout(plan) {
      if rng.chance(0.2) { continue }
      if expected.get(slot) is some(meal) { sent[slot] = meal } else { sent.swap_remove(slot) }
    }
  }
}
