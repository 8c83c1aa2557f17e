// The preferences of a plan with MIX, which spread each meal over its cabin's carts.
import ./names { CartName, Meal }
import ./plans { Cart, CartSize, Choice, max_slots, Plan, Slot, Trays }

// A number that compares exactly as the fraction `count / size` does. Two such fractions that
// differ do so by at least one part in `max_slots` squared, so the rounding makes no false tie.
fn share(count: Int, size: CartSize) -> Int { count * max_slots * max_slots / size }

// The slots of the unpinned trays, with the first to become unwanted last. A cart gives up its
// latest tray of a meal first, so when a tray's turn comes, the cart's share counts that tray,
// those before it and the pins.
pub fn keeping_order(plan: Plan, loading_order: [Slot], loaded: Trays) -> List<Slot> {
  claim every slot in loading_order {
    if loaded.has(slot) and not plan.pins.has(slot) { result.has(slot) }
  }

  var counts = Map<(CartName, Meal), Int>(), shares = Map<Slot, Int>()
  for slot, meal in plan.pins { counts.increment((slot.cart, meal)) }

  for at, slot in loading_order {
    invariant every earlier in loading_order[..at] {
      if loaded.has(earlier) and not plan.pins.has(earlier) { shares.has(earlier) }
    }

    if loaded.get(slot) is some(meal) and not plan.pins.has(slot) {
      counts.increment((slot.cart, meal))
      shares[slot] = share(counts[(slot.cart, meal)], plan.carts[slot.cart].size)
    }
  }

  shares.keys().sorted_by(slot => shares[slot])
}

// How one cart's slots have been given out so far.
data Tally {
  cart: Cart,
  counts: Map<Meal, Int>,
  free: List<Slot>,  // Those of unwanted trays, and then the empty ones, each in loading order.
}

spec fn Tally.describes(self, name: CartName, target: Trays) -> Bool {
  @free.all_distinct(slot => slot) and every slot: Slot {
    @free.has(slot)
      == (slot.cart == name and 1 <= slot.number <= @cart.size and not target.has(slot))
  }
}

fn Tally.new(name: CartName, cart: Cart, target: Trays, loaded: Trays) -> Tally {
  claim result.cart == cart, result.describes(name, target)

  var counts = Map<Meal, Int>()
  for slot, meal in target {
    if slot.cart == name { counts.increment(meal) }
  }

  slots = List.filled_by(cart.size, index => Slot { cart: name, number: index + 1 })
  prove every slot: Slot {
    if slot.cart == name and 1 <= slot.number <= cart.size { slots[slot.number - 1] == slot }
  }

  var free = slots.filter(slot => not target.has(slot))
  spec unsorted = free
  prove unsorted.all_distinct(slot => slot)
  free.sort_by(slot => not loaded.has(slot))
  proof permutation_distinct(unsorted, free, slot => slot)
  Tally { cart, counts, free }
}

// The cart with the lowest rank gets the meal's next tray.
fn Tally.rank(self, meal: Meal, loaded: Trays) -> (Bool, Int, Int) {
  (
    not loaded.has(@free[0]),
    share(@counts.get(meal) else 0, @cart.size),
    share(@cart.size - @free.size, @cart.size),
  )
}

// Gives out the slots that a target has yet to fill.
pub type Mixer { tallies: Map<CartName, Tally> }
  claim every name, tally in @tallies {
    tally.free.all_distinct(slot => slot) and every slot in tally.free { slot.cart == name }
  }

spec fn Mixer.cart(self, name: CartName) -> Cart? { @tallies.get(name)?.cart }

spec fn Mixer.is_free(self, slot: Slot) -> Bool {
  @tallies.get(slot.cart) is some(tally) and tally.free.has(slot)
}

// The tallies are those of this layout and target.
pub spec fn Mixer.tracks(self, plan: Plan, target: Trays) -> Bool {
  (every name: CartName { @cart(name) == plan.carts.get(name) }) and every slot: Slot {
    @is_free(slot) == (plan.cabin_of(slot) is not none and not target.has(slot))
  }
}

pub fn Mixer.new(plan: Plan, target: Trays, loaded: Trays) -> Mixer {
  claim result.tracks(plan, target)

  var tallies = Map<CartName, Tally>()
  for name, cart in plan.carts {
    invariant every other: CartName {
      tallies.get(other)?.cart == if _rest.has(other) { none } else { plan.carts.get(other) }
    }

    invariant every other, tally in tallies { tally.describes(other, target) }

    tallies[name] = Tally(name, cart, target, loaded)
  }

  Mixer { tallies }
}

// Returns the slot for one more tray of the meal, or none if its cabin is full.
pub fn Mixer.take_slot(edit self, choice: Choice, loaded: Trays) -> Slot? {
  claim every name: CartName { @cart(name) == (old self).cart(name) }
  claim every slot: Slot {
    @is_free(slot) == ((old self).is_free(slot) and result != slot)
  }

  claim if result is some(slot) {
    (old self).is_free(slot) and @cart(slot.cart)?.cabin == choice.cabin
  } else {
    every slot: Slot {
      not @is_free(slot) or @cart(slot.cart)?.cabin != choice.cabin
    }
  }

  open = @tallies.filter_map((name, tally) => {
    if tally.cart.cabin == choice.cabin and not tally.free.is_empty() { some(name) } else { none }
  })

  // The carts are in loading order, and a tie goes to the first.
  name = try open.min_by(name => @tallies[name].rank(choice.meal, loaded))
  edit tally = @tallies[name]
  tally.counts.increment(choice.meal)
  tally.free.remove(0)
}
