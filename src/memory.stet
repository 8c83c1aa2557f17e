// How much memory plans may take. Room is kept for all the work that accepted plans call for, so
// that the store never has to refuse a line. Sizes are in bytes. They were measured on the built
// server, where slow/crowded.sh tries them.
import ./flights { Flight }
import ./names { Name }
import ./plans { Trays }

// ## How much the open flights may take

// Once this much of the limit is in use, the store refuses writes, including a line's. This is the
// store's own figure, which can't be changed here.
const store_full_percent = 75

// Revisions stop short of that, which leaves a margin for what the estimates miss. New flights stop
// sooner still, so that accepted ones have room to be revised.
const revision_percent = store_full_percent - 8
const new_flight_percent = revision_percent - 4

pub type PlanKind = new_flight | revision

pub data Reading {
  limit: Int,  // for the whole process

  // How much more the process was using than `held` gave for its open flights. That covers closed
  // flights, saved replies and freed memory that can't be reused yet. It's negative if the
  // estimates were too high.
  used_outside_flights: Int,
}

// How much the open flights may hold and reserve in all, after a plan of that kind.
pub fn Reading.allowance(self, kind: PlanKind) -> Int {
  match kind {
    :revision => @room_below(revision_percent)
    :new_flight => min(@room_below(new_flight_percent), @fixed_room())
  }
}

// What's left for the open flights, if the process is to stay within that much of its limit.
fn Reading.room_below(self, percent: Int) -> Int { @limit / 100 * percent - @used_outside_flights }

// Two thirds of the limit, whatever is really in use. The estimates are too high for ordinary
// flights, so those meet this bound before `new_flight_percent`. It doesn't waver as a reading
// does, so closing one flight makes room for another.
fn Reading.fixed_room(self) -> Int { @limit / 3 * 2 }

// ## How much one flight takes

const empty_flight_size = 1_500
const nameless_entry_size = 120  // with the most unused room that a Map has
const label_size = 64

// The store keeps a total of each, over the open flights.
pub type Usage = held | reserved

// About what the flight takes now. A tray on its rack, or in a SCRAP's saved reply, is left out,
// since it takes less than it gave up by leaving its slot.
pub fn held(flight: Flight) -> Size {
  empty_flight_size
    + flight.plan.carts.map((name, cart) => entry_size(name, cart.cabin)).sum()
    + flight.plan.meals.map((choice, _) => entry_size(choice.cabin, choice.meal)).sum()
    + trays_size(flight.plan.pins)
    + trays_size(flight.target)
    + trays_size(flight.load.trays)
}

// The most that sending all its instructions, and using all its labels, can add to that.
pub fn reserved(flight: Flight) -> Size {
  unsent_trays_size(flight) + flights.max_labels * label_size
}

fn unsent_trays_size(flight: Flight) -> Size {
  flight.target
    .map((slot, meal) => if flight.load.trays.get(slot) == meal {
      0
    } else {
      entry_size(slot.cart, meal)
    })
    .sum()
}

fn trays_size(trays: Trays) -> Int { trays.map((slot, meal) => entry_size(slot.cart, meal)).sum() }

// A cart, a meal count, a pin and a tray are each one entry of a Map, with two names.
fn entry_size(first: Name, second: Name) -> Int {
  nameless_entry_size + first.size.round_up(16) + second.size.round_up(16)
}
