// The preferences of a plan with MIX, which spread each meal over its cabin's carts.
import ./names { CartName, Meal }
import ./plans { Cart, CartSize, Choice, max_slots, Plan, Slot, Trays }

// **An even mix.** Any two carts of one cabin and size differ by at most one tray of each meal.
pub spec fn is_evenly_mixed(plan: Plan, trays: Trays) -> Bool {
  every first, cart in plan.carts {
    every second, other in plan.carts {
      cart != other or every meal: Meal {
        count_in(trays, first, meal) <= count_in(trays, second, meal) + 1
      }
    }
  }
}

// The plan has MIX, and neither a pin nor a tray is in the way.
pub spec fn can_mix_freely(plan: Plan, sent_trays: Trays) -> Bool {
  plan.is_mixed and plan.pins.is_empty() and sent_trays.is_empty()
}

pub spec fn count_in(trays: Trays, cart: CartName, meal: Meal) -> Int {
  trays.count((slot, held) => slot.cart == cart and held == meal)
}

// A number that compares exactly as the fraction `count / size` does. Two such fractions that
// differ do so by at least one part in `max_slots` squared, so the rounding makes no false tie.
fn share(count: Size, size: CartSize) -> Int {
  claim result == scaled(count, size)

  count * max_slots * max_slots / size
}

// The slots of the unpinned trays, with the first to become unwanted last. A cart gives up its
// latest tray of a meal first, so when a tray's turn comes, the cart's share counts that tray,
// those before it and the pins.
pub fn keeping_order(plan: Plan, loading_order: [Slot], sent_trays: Trays) -> List<Slot> {
  claim every slot in loading_order {
    if sent_trays.has(slot) and not plan.pins.has(slot) { result.has(slot) }
  }

  var counts = Map<(CartName, Meal), Int>(), shares = Map<Slot, Int>()
  for slot, meal in plan.pins { counts.increment((slot.cart, meal)) }

  for at, slot in loading_order {
    invariant every earlier in loading_order[..at] {
      if sent_trays.has(earlier) and not plan.pins.has(earlier) { shares.has(earlier) }
    }

    if sent_trays.get(slot) is some(meal) and not plan.pins.has(slot) {
      counts.increment((slot.cart, meal))
      shares[slot] = share(counts[(slot.cart, meal)], plan.carts[slot.cart].size)
    }
  }

  shares.keys().sorted_by(slot => shares[slot])
}

// How one cart's slots have been given out so far.
data Tally {
  cart: Cart,
  counts: Map<Meal, Int>,
  free: List<Slot>,  // Those of unwanted trays, and then the empty ones, each in loading order.
}

fn Tally.count(self, meal: Meal) -> Int { @counts.get(meal) else 0 }

spec fn Tally.describes(self, name: CartName, target: Trays) -> Bool {
  (every meal: Meal { @count(meal) == count_in(target, name, meal) })
    and (if target.is_empty() { @free.size == @cart.size })
    and @free.all_distinct(slot => slot)
    and every slot: Slot {
      @free.has(slot)
        == (slot.cart == name and 1 <= slot.number <= @cart.size and not target.has(slot))
    }
}

fn Tally.new(name: CartName, cart: Cart, target: Trays, sent_trays: Trays) -> Tally {
  claim result.cart == cart, result.describes(name, target)

  var counts = Map<Meal, Int>()
  for slot, meal in target {
    invariant every counted: Meal {
      (counts.get(counted) else 0) == target.entry_list()[..target.size - _rest.size()]
        .count(tray => tray.key.cart == name and tray.value == counted)
    }

    if slot.cart == name { counts.increment(meal) }
  }

  slots = List.filled_by(cart.size, index => Slot { cart: name, number: index + 1 })
  prove every slot: Slot {
    if slot.cart == name and 1 <= slot.number <= cart.size { slots[slot.number - 1] == slot }
  }

  var free = slots.filter(slot => not target.has(slot))
  spec unsorted = free
  prove unsorted.all_distinct(slot => slot)
  free.sort_by(slot => not sent_trays.has(slot))
  proof permutation_distinct(unsorted, free, slot => slot)
  Tally { cart, counts, free }
}

fn Tally.has_room_for(self, choice: Choice) -> Bool {
  @cart.cabin == choice.cabin and not @free.is_empty()
}

// The cart with the lowest rank gets the meal's next tray.
fn Tally.rank(self, meal: Meal, sent_trays: Trays) -> (Bool, Int, Int) {
  (
    not sent_trays.has(@free[0]),
    share(@count(meal), @cart.size),
    share(@cart.size - @free.size, @cart.size),
  )
}

// Gives out the slots that a target has yet to fill.
pub type Mixer { tallies: Map<CartName, Tally> }
  claim every name, tally in @tallies {
    tally.free.all_distinct(slot => slot) and every slot in tally.free { slot.cart == name }
  }

spec fn Mixer.cart(self, name: CartName) -> Cart? { @tallies.get(name)?.cart }

spec fn Mixer.count(self, name: CartName, meal: Meal) -> Int {
  if @tallies.get(name) is some(tally) { tally.count(meal) } else { 0 }
}

spec fn Mixer.room(self, name: CartName) -> Int {
  if @tallies.get(name) is some(tally) { tally.free.size } else { 0 }
}

spec fn Mixer.is_free(self, slot: Slot) -> Bool {
  @tallies.get(slot.cart) is some(tally) and tally.free.has(slot)
}

// The tallies are those of this layout and target.
pub spec fn Mixer.tracks(self, plan: Plan, target: Trays) -> Bool {
  (every name: CartName { @cart(name) == plan.carts.get(name) })
    and (every name: CartName {
      every meal: Meal {
        if plan.carts.has(name) { @count(name, meal) == count_in(target, name, meal) }
      }
    })
    and every slot: Slot {
      @is_free(slot) == (plan.cabin_of(slot) is not none and not target.has(slot))
    }
}

pub fn Mixer.new(plan: Plan, target: Trays, sent_trays: Trays) -> Mixer {
  claim result.tracks(plan, target)
  claim if target.is_empty() { result.is_even() }

  var tallies = Map<CartName, Tally>()
  for name, cart in plan.carts {
    invariant every other: CartName {
      tallies.get(other)?.cart == if _rest.has(other) { none } else { plan.carts.get(other) }
    }

    invariant every other, tally in tallies { tally.describes(other, target) }

    tallies[name] = Tally(name, cart, target, sent_trays)
  }

  Mixer { tallies }
}

// Returns the slot for one more tray of the meal, or none if its cabin is full.
pub fn Mixer.take_slot(edit self, choice: Choice, sent_trays: Trays) -> Slot? {
  claim every name: CartName { @cart(name) == (old self).cart(name) }
  claim every slot: Slot {
    @is_free(slot) == ((old self).is_free(slot) and result != slot)
  }

  claim if result is some(slot) {
    (old self).is_free(slot) and @cart(slot.cart)?.cabin == choice.cabin
  } else {
    every slot: Slot {
      not @is_free(slot) or @cart(slot.cart)?.cabin != choice.cabin
    }
  }

  claim every name: CartName {
    every meal: Meal {
      @count(name, meal)
        == (old self).count(name, meal) + Int(result?.cart == name and meal == choice.meal)
    }
  }

  claim if sent_trays.is_empty() and (old self).is_dealing_evenly(choice) {
    @is_dealing_evenly(choice)
  }

  name = try @best_cart(choice, sent_trays)
  edit tally = @tallies[name]
  tally.counts.increment(choice.meal)
  tally.free.remove(0)
}

fn Mixer.best_cart(self, choice: Choice, sent_trays: Trays) -> CartName? {
  claim if result is some(name) {
    @tallies.get(name) is some(best) and best.has_room_for(choice)
  } else {
    every _, tally in @tallies { not tally.has_room_for(choice) }
  }

  // Among like carts with no unwanted trays, it has the fewest of the meal, and then the most room.
  claim every other: CartName {
    if result is some(name)
        and sent_trays.is_empty()
        and @cart(other) == @cart(name)
        and @room(other) > 0 {
      (@count(name, choice.meal), -@room(name)) <= (@count(other, choice.meal), -@room(other))
    }
  }

  // The carts are in loading order, and a tie goes to the first.
  open = @tallies.keys().filter(name => @tallies[name].has_room_for(choice))
  name = try open.min_by(name => @tallies[name].rank(choice.meal, sent_trays))
  spec best = @tallies[name]
  spec size = best.cart.size
  prove every other, tally in @tallies {
    if sent_trays.is_empty() and tally.cart == best.cart and tally.free.size > 0 {
      (best.count(choice.meal), -best.free.size) <= (tally.count(choice.meal), -tally.free.size)
    }
  } by {
    prove open.has(other)
    prove (scaled(best.count(choice.meal), size), scaled(size - best.free.size, size))
      <= (scaled(tally.count(choice.meal), size), scaled(size - tally.free.size, size))
    shares_compare_exactly(tally.count(choice.meal), size, best.count(choice.meal), size)
    shares_compare_exactly(size - tally.free.size, size, size - best.free.size, size)
  }

  name
}

// ## Why the mix is even

// Carts of one cabin and size are within one tray of each other, in all and for each meal. The
// first is why none fills up while it's still owed a tray.
pub spec fn Mixer.is_even(self) -> Bool {
  every first: CartName {
    every second: CartName {
      if @cart(first) == @cart(second) {
        @room(first) <= @room(second) + 1
          and every meal: Meal { @count(first, meal) <= @count(second, meal) + 1 }
      }
    }
  }
}

// They'd also be within one tray without the meal that's being dealt.
pub spec fn Mixer.is_dealing_evenly(self, choice: Choice) -> Bool {
  @is_even() and every first: CartName {
    every second: CartName {
      if @cart(first) == @cart(second) and @cart(first)?.cabin == choice.cabin {
        @room(first) + @count(first, choice.meal) <= @room(second) + @count(second, choice.meal) + 1
      }
    }
  }
}

pub proof fn dealing_starts_evenly(mixer: Mixer, plan: Plan, target: Trays, choice: Choice) {
  require mixer.tracks(plan, target), mixer.is_even()
  require every slot, meal in target {
    plan.cabin_of(slot) is some(cabin) and Choice { cabin, meal } != choice
  }

  claim mixer.is_dealing_evenly(choice)

  prove every name: CartName {
    if mixer.cart(name)?.cabin == choice.cabin { count_in(target, name, choice.meal) == 0 }
  }
}

// ## Why shares are exact

spec fn scaled(count: Int, size: CartSize) -> Int { count * max_slots * max_slots / size }

proof fn shares_compare_exactly(
  count: Int,
  size: CartSize,
  other_count: Int,
  other_size: CartSize,
) {
  require count >= 0, other_count >= 0
  claim (scaled(count, size) < scaled(other_count, other_size))
    == (count * other_size < other_count * size)

  (ours, theirs) = (scaled(count, size), scaled(other_count, other_size))
  (scale, both) = (max_slots * max_slots, size * other_size)

  // Each share is less than 1 below its scaled fraction. Over a common denominator, they compare.
  prove ours * size <= count * scale < (ours + 1) * size
  prove theirs * other_size <= other_count * scale < (theirs + 1) * other_size
  prove ours * both <= count * other_size * scale < (ours + 1) * both
  prove theirs * both <= other_count * size * scale < (theirs + 1) * both
}
