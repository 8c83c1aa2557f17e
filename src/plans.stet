// What a planner asks for: a flight's cart layout and meal counts.
import ./names { Cabin, CartName, LineName, Meal }

// The largest airliner needs about 1,700 trays for two services.
pub const max_slots = 2_000
pub const max_carts = 100
pub const max_meal_counts = 100

pub type Revision = Int where it >= 1
pub type CartSize = Int where 1 <= it <= max_slots
pub type MealCount = Int where 0 <= it <= max_slots

pub data Cart { cabin: Cabin, size: CartSize }

// A cart's slots are numbered from 1.
pub data Slot { cart: CartName, number: Int }

// The meal that's in each occupied slot.
pub type Trays = Map<Slot, Meal>

// One meal as it's served in one cabin.
pub data Choice { cabin: Cabin, meal: Meal }

pub data Plan {
  revision: Revision,
  line: LineName,
  departure: Moment,
  carts: Map<CartName, Cart>,     // In loading order.
  meals: Map<Choice, MealCount>,  // A cabin's slots are given to its meals in this order.
}

// `==` ignores the order of a Map's entries, which matters in a plan.
pub fn Plan.is_same_as(self, other: Plan) -> Bool {
  self == other and @carts.keys() == other.carts.keys() and @meals.keys() == other.meals.keys()
}

// Returns none if the layout has no such slot.
pub fn Plan.cabin_of(self, slot: Slot) -> Cabin? {
  claim (result is not none)
    == (@carts.has(slot.cart) and 0 < slot.number <= @carts[slot.cart].size)
  claim if result is some(cabin) { cabin == @carts[slot.cart].cabin }

  cart = try @carts.get(slot.cart)
  if 1 <= slot.number <= cart.size { cart.cabin } else { none }
}

// Every slot of the layout: the carts in the order given, and each from its first slot to its last.
pub fn Plan.loading_order(self) -> List<Slot> {
  claim every slot: Slot { result.has(slot) == (@cabin_of(slot) is not none) }

  var slots = List<Slot>()
  for name, cart in @carts {
    invariant every slot: Slot {
      slots.has(slot) == (@cabin_of(slot) is not none and not _rest.has(slot.cart))
    }

    spec earlier = slots
    for index in 0..cart.size {
      invariant every slot: Slot {
        slots.has(slot) == (earlier.has(slot) or (slot.cart == name and 1 <= slot.number <= index))
      }

      slots.push(Slot { cart: name, number: index + 1 })
    }
  }

  slots
}
