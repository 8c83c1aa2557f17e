// The preferences of a plan with MIX, which spread each meal over its cabin's carts.
import ./names { CartName, Meal }
import ./plans { Cart, CartSize, Choice, max_slots, Plan, Slot, Trays }

// A number that compares exactly as the fraction `count / size` does. Two such fractions that
// differ do so by at least one part in `max_slots` squared, so the rounding makes no false tie.
fn share(count: Int, size: CartSize) -> Int { count * max_slots * max_slots / size }

// The slots of the unpinned trays, with the first to become unwanted last. A cart gives up its
// latest tray of a meal first, so when a tray's turn comes, the cart's share counts that tray,
// those before it and the pins.
pub fn keeping_order(plan: Plan, loading_order: [Slot], loaded: Trays) -> List<Slot> {
  var counts = Map<(CartName, Meal), Int>(), shares = Map<Slot, Int>()
  for slot, meal in plan.pins { counts.increment((slot.cart, meal)) }

  for slot in loading_order {
    if loaded.get(slot) is some(meal) and not plan.pins.has(slot) {
      counts.increment((slot.cart, meal))
      shares[slot] = share(counts[(slot.cart, meal)], plan.carts[slot.cart].size)
    }
  }

  shares.keys().sorted_by(slot => shares[slot])
}

// How one cart's slots have been given out so far.
data Tally {
  cart: Cart,
  counts: Map<Meal, Int>,
  free: List<Slot>,  // Those of unwanted trays, and then the empty ones, each in loading order.
}

fn Tally.new(name: CartName, cart: Cart, target: Trays, loaded: Trays) -> Tally {
  var counts = Map<Meal, Int>()
  for slot, meal in target {
    if slot.cart == name { counts.increment(meal) }
  }

  slots = List.filled_by(cart.size, index => Slot { cart: name, number: index + 1 })
  free = slots.filter(slot => not target.has(slot))
  Tally { cart, counts, free: free.sorted_by(slot => not loaded.has(slot)) }
}

// The cart with the lowest rank gets the meal's next tray.
fn Tally.rank(self, meal: Meal, loaded: Trays) -> (Bool, Int, Int) {
  (
    not loaded.has(@free[0]),
    share(@counts.get(meal) else 0, @cart.size),
    share(@cart.size - @free.size, @cart.size),
  )
}

// Gives out the slots that a target has yet to fill.
pub type Mixer { tallies: Map<CartName, Tally> }

pub fn Mixer.new(plan: Plan, target: Trays, loaded: Trays) -> Mixer {
  var tallies = Map<CartName, Tally>()
  for name, cart in plan.carts { tallies[name] = Tally(name, cart, target, loaded) }

  Mixer { tallies }
}

// Returns the slot for one more tray of the meal, or none if its cabin is full.
pub fn Mixer.take_slot(edit self, choice: Choice, loaded: Trays) -> Slot? {
  open = @tallies.filter_map((name, tally) => {
    if tally.cart.cabin == choice.cabin and not tally.free.is_empty() { some(name) } else { none }
  })

  // The carts are in loading order, and a tie goes to the first.
  name = try open.min_by(name => @tallies[name].rank(choice.meal, loaded))
  edit tally = @tallies[name]
  tally.counts.increment(choice.meal)
  tally.free.remove(0)
}
