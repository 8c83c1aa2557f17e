// A flight's spare rack.
import ./names { Meal }

type SpareCount = Int where it >= 1

// How many trays of each meal it holds.
pub type Rack = Map<Meal, SpareCount>

// What a SCRAP did with a rack's trays. Those that it left are needed by sent instructions.
pub data Scrap { written_off: Rack, left: Rack }

pub spec fn count(rack: Rack, meal: Meal) -> Int { rack.get(meal) else 0 }

pub fn put_on(edit rack: Rack, meal: Meal) { rack[meal] = (rack.get(meal) else 0) + 1 }

pub fn take_off(edit rack: Rack, meal: Meal) {
  require rack.has(meal)

  if rack[meal] == 1 { rack.swap_remove(meal) } else { rack[meal] -= 1 }
}
