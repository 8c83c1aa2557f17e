// What a planner asks for: a flight's cart layout, its meal counts, and where the meals go.
import ./names { Cabin, CartName, LineName, Meal }

// The largest airliner needs about 1,700 trays for two services.
pub const max_slots = 2_000
pub const max_carts = 100
pub const max_meal_counts = 100
pub const max_pins = 500

pub type Revision = Int where it >= 1
pub type CartSize = Int where 1 <= it <= max_slots
pub type MealCount = Int where 0 <= it <= max_slots

pub data Cart { cabin: Cabin, size: CartSize }

// A cart's slots are numbered from 1.
pub data Slot { cart: CartName, number: Int }

// Slots that the layout has lost have no loading order, so they go by cart name and then number.
pub fn Slot.rank_when_lost(self) -> (Str, Int) { (@cart[..], @number) }

// The meal that's in each occupied slot.
pub type Trays = Map<Slot, Meal>

// One meal as it's served in one cabin.
pub data Choice { cabin: Cabin, meal: Meal }

pub data Plan {
  revision: Revision,
  line: LineName,
  departure: Moment,
  carts: Map<CartName, Cart>,     // In loading order.
  meals: Map<Choice, MealCount>,  // A cabin's slots are given to its meals in this order.
  pins: Trays = Map(),            // These are among the meals counted, and not extras.
  is_mixed: Bool = false,         // Whether to spread each meal over its cabin's carts.
}

// `==` ignores the order of a Map's entries, which matters in a plan.
pub fn Plan.is_same_as(self, other: Plan) -> Bool {
  claim result
    == (self == other
      and @carts.entry_list() == other.carts.entry_list()
      and @meals.entry_list() == other.meals.entry_list()
      and @pins.entry_list() == other.pins.entry_list())

  self == other
    and @carts.keys() == other.carts.keys()
    and @meals.keys() == other.meals.keys()
    and @pins.keys() == other.pins.keys()
}

// Returns none if the layout has no such slot.
pub fn Plan.cabin_of(self, slot: Slot) -> Cabin? {
  claim (result is not none)
    == (@carts.has(slot.cart) and 0 < slot.number <= @carts[slot.cart].size)
  claim if result is some(cabin) { cabin == @carts[slot.cart].cabin }

  cart = try @carts.get(slot.cart)
  if 1 <= slot.number <= cart.size { cart.cabin } else { none }
}

// No cabin has more meals than its carts have slots.
pub spec fn Plan.fits(self) -> Bool {
  every cabin: Cabin { meals_for(@meals, cabin) <= @slots_for(cabin) }
}

pub spec fn meals_for(meals: Map<Choice, MealCount>, cabin: Cabin) -> Int {
  meals.entry_list().sum(entry => if entry.key.cabin == cabin { entry.value } else { 0 })
}

pub spec fn Plan.slots_for(self, cabin: Cabin) -> Int { room_in(@carts.entry_list(), cabin) }

spec fn room_in(carts: [MapEntry<CartName, Cart>], cabin: Cabin) -> Int {
  carts.sum(cart => if cart.value.cabin == cabin { cart.value.size } else { 0 })
}

// How many of these slots serve the cabin.
pub spec fn Plan.count_serving(self, slots: [Slot], cabin: Cabin) -> Int {
  slots.count(slot => @cabin_of(slot) == cabin)
}

// The carts are loaded in the order that the planner gave, each from its first slot to its last.
pub spec fn Plan.loads_before(self, first: Slot, second: Slot) -> Bool {
  if first.cart == second.cart {
    first.number < second.number
  } else {
    @position_of(first.cart) < @position_of(second.cart)
  }
}

// A cart that the layout doesn't have comes last.
spec fn Plan.position_of(self, cart: CartName) -> Int { @carts.position(cart) else @carts.size }

pub spec fn Plan.is_in_order(self, slots: [Slot]) -> Bool {
  every later in 0..slots.size {
    every earlier in 0..later { @loads_before(slots[earlier], slots[later]) }
  }
}

// Every slot of the layout, once each.
pub fn Plan.loading_order(self) -> List<Slot> {
  claim every slot: Slot { result.has(slot) == (@cabin_of(slot) is not none) }
  claim @is_in_order(result)
  claim every cabin: Cabin { @count_serving(result, cabin) == @slots_for(cabin) }

  var slots = List<Slot>()
  for name, cart in @carts {
    invariant every slot: Slot {
      slots.has(slot) == (@cabin_of(slot) is not none and not _rest.has(slot.cart))
    }

    invariant @is_in_order(slots)
    invariant every cabin: Cabin {
      @count_serving(slots, cabin)
        == room_in(@carts.entry_list()[..@carts.size - _rest.size()], cabin)
    }

    spec earlier = slots
    prove every slot in earlier { @position_of(slot.cart) < @position_of(name) }
    for index in 0..cart.size {
      invariant every slot: Slot {
        slots.has(slot) == (earlier.has(slot) or (slot.cart == name and 1 <= slot.number <= index))
      }

      invariant @is_in_order(slots)
      invariant every cabin: Cabin {
        @count_serving(slots, cabin)
          == @count_serving(earlier, cabin) + if cart.cabin == cabin { index } else { 0 }
      }

      slots.push(Slot { cart: name, number: index + 1 })
    }
  }

  slots
}

// The layout's slots are listed in loading order, and then any others by cart name and number.
spec fn Plan.lists_before(self, first: Slot, second: Slot) -> Bool {
  if @cabin_of(first) is not none {
    @cabin_of(second) is none or @loads_before(first, second)
  } else {
    @cabin_of(second) is none and (first.cart[..], first.number) < (second.cart[..], second.number)
  }
}

spec fn Plan.is_listed_in_order(self, slots: [Slot]) -> Bool {
  every later in 0..slots.size {
    every earlier in 0..later { @lists_before(slots[earlier], slots[later]) }
  }
}

// The slots of these trays, once each, in the order of a listing.
pub fn Plan.occupied_slots(self, trays: Trays) -> List<Slot> {
  claim every slot: Slot { result.has(slot) == trays.has(slot) }
  claim @is_listed_in_order(result)

  inside = @loading_order().filter(slot => trays.has(slot))
  var outside = trays.keys().filter(slot => @cabin_of(slot) is none)
  spec unsorted = outside
  outside.sort_by(slot => slot.rank_when_lost())

  // Each part is in order by itself, and no slot belongs in the other.
  prove every slot in inside { @cabin_of(slot) is not none }
  prove every slot in outside { @cabin_of(slot) is none }
  prove @is_listed_in_order(inside)
  prove @is_listed_in_order(outside) by {
    // The sort leaves no ties, since a Map's keys all differ.
    prove unsorted.all_distinct(slot => slot)
    permutation_distinct(unsorted, outside, slot => slot)
  }

  inside + outside
}
