// What a planner asks for: a flight's cart layout and meal counts.
import ./names { Cabin, CartName, LineName, Meal }

// The largest airliner needs about 1,700 trays for two services.
pub const max_slots = 2_000
pub const max_carts = 100
pub const max_meal_counts = 100

pub type Revision = Int where it >= 1
pub type CartSize = Int where 1 <= it <= max_slots
pub type MealCount = Int where 0 <= it <= max_slots

pub data Cart { cabin: Cabin, size: CartSize }

// One meal as it's served in one cabin.
pub data Choice { cabin: Cabin, meal: Meal }

pub data Plan {
  revision: Revision,
  line: LineName,
  departure: Moment,
  carts: Map<CartName, Cart>,     // In loading order.
  meals: Map<Choice, MealCount>,  // A cabin's slots are given to its meals in this order.
}

// `==` ignores the order of a Map's entries, which matters in a plan.
pub fn Plan.is_same_as(self, other: Plan) -> Bool {
  self == other and @carts.keys() == other.carts.keys() and @meals.keys() == other.meals.keys()
}
