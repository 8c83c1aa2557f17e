// How much memory plans may take. The store refuses writes, including a line's, once 75% of the
// limit is in use, so room is kept for all the work that accepted plans call for. Sizes are in
// bytes. They were measured on the built server, where slow/crowded.sh tries them.
import ./flights { Flight }
import ./names { Name }
import ./plans { Trays }

const entry_size = 120  // with the most unused room that a Map has, and without its names
const flight_size = 1_500
pub const label_size = 64

// The process's limit, and how much more it was using than `held` gave for its flights. That covers
// closed flights, saved replies and freed memory that can't be reused yet. It's negative if the
// estimates were too high.
pub data Reading { limit: Int, other: Int }

// How much the open flights may come to take. New flights are refused first, so that accepted ones
// can still be revised.
pub fn Reading.allowance(self, is_new_flight: Bool) -> Int {
  if not is_new_flight { return @limit / 100 * 67 - @other }

  // Ordinary flights meet the second bound first. It doesn't waver as the reading does, so closing
  // one makes room for another.
  min(@limit / 100 * 63 - @other, @limit / 3 * 2)
}

// About what the flight takes now. A tray on its rack, or in a SCRAP's saved reply, is left out,
// since it takes less than it gave up by leaving its slot.
pub fn held(flight: Flight) -> Size {
  flight_size
    + flight.plan.carts.map((name, cart) => entry(name, cart.cabin)).sum()
    + flight.plan.meals.map((choice, _) => entry(choice.cabin, choice.meal)).sum()
    + entries(flight.plan.pins)
    + entries(flight.target)
    + entries(flight.load.trays)
}

// The most that sending all its instructions can add to that.
pub fn unsent(flight: Flight) -> Size {
  flight.target
    .map((slot, meal) => if flight.load.trays.get(slot) == meal {
      0
    } else {
      entry(slot.cart, meal)
    })
    .sum()
}

fn entries(trays: Trays) -> Int { trays.map((slot, meal) => entry(slot.cart, meal)).sum() }

fn entry(first: Name, second: Name) -> Int {
  entry_size + first.size.round_up(16) + second.size.round_up(16)
}
