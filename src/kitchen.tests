// Plays a kitchen against the server's rules. The kitchen knows only the protocol's text: it moves
// real trays when it confirms an instruction, and fails the test if one can't be carried out.
import ./helpers { parsed_plan }
import ./replies
import ./state { State }

type FlightName = first | second
type Station = north | south
type Cabin = business | economy
type Meal = beef | fish | veg
type CartName = a | b | c
type Few = Int where 0 <= it <= 3

data CartOrder { cabin: Cabin, size: Few }  // A size of 0 leaves the cart out.

data Order {
  flight: FlightName,
  station: Station,
  hour: Few,
  carts: [CartOrder; 3],
  is_reversed: Bool,
  wishes: [(Cabin, Meal, Few); 4],
  pins: [(CartName, Few); 4],  // Where to pin one tray of each wish.
  is_mixed: Bool,
}

type Step = plan(Order) | fetch(Station, Few) | confirm(Station, Few) | scrap(FlightName)

// One flight, as the planner asked for it and as it stands on the floor.
data Bay {
  revision: Int = 0,
  station: Station = :north,
  hour: Int = 0,
  carts: List<Text> = [],           // in loading order
  cabins: Map<Text, Text> = Map(),  // by slot
  wanted: Map<Text, Int> = Map(),   // by "cabin:meal", with no zeros
  pins: Map<Text, Text> = Map(),    // by slot
  trays: Map<Text, Text> = Map(),   // by slot
  rack: List<Text> = [],
}

data Terminal { received: List<Text> = [], done: Size = 0 }

type Kitchen { server: State, bays: Map<Text, Bay> = Map(), terminals: Map<Text, Terminal> = Map() }

// Cuts the wishes and pins down to what fits, so that every plan has to be accepted.
fn Kitchen.plan(edit self, order: Order) {
  edit bay = @bays.get_or_insert(order.flight.name, Bay {})
  bay.revision += 1
  (bay.station, bay.hour) = (order.station, order.hour)
  bay.cabins.clear()
  bay.wanted.clear()
  bay.pins.clear()

  var carts = List<Text>(), room = Map<Text, Int>()
  for at, cart in order.carts {
    if cart.size == 0 { continue }
    name = CartName.all[at].name
    carts.push("{name}:{cart.cabin.name}:{cart.size}")
    room.get_or_insert(cart.cabin.name, 0) += cart.size
    for number in 1..=cart.size { bay.cabins["{name}:{number}"] = cart.cabin.name }
  }

  for at, (cabin, meal, wish) in order.wishes {
    count = min(wish, room.get(cabin.name) else 0)
    if count == 0 { continue }
    room[cabin.name] -= count
    bay.wanted.get_or_insert("{cabin.name}:{meal.name}", 0) += count

    (cart, number) = order.pins[at]
    slot = "{cart.name}:{number}"
    if bay.cabins.get(slot) == cabin.name { bay.pins[slot] = meal.name }
  }

  if order.is_reversed { carts.reverse() }
  bay.carts = carts.map(cart => "{cart.cut(':').0}")
  meals = bay.wanted.map((choice, count) => "{choice}:{count}").join(" ")
  pins = bay.pins.map((slot, meal) => "{slot}:{meal}").join(" ")
  mix = if order.is_mixed { "MIX" } else { "" }
  request = helpers.plan(
    bay.revision,
    "{meals} PINS {pins} {mix}",
    line: order.station.name,
    departure: "2027-01-08T0{order.hour}:00:00Z",
    carts: carts.join(" "),
  )
  @server.submit_plan(order.flight.name, parsed_plan(request), reading: none)
}

// The stations that have received an instruction for the flight, and not yet carried it out.
fn Kitchen.stations_at_work(self, id: Str) -> List<Station> {
  Station.all.filter(station => {
    terminal = @terminals.get(station.name) else return false
    terminal.received[terminal.done..].any(job => job.words().get(1) == id)
  })
}

// What QUEUE shows for the flights that the station is free to work on, earliest departure first.
fn Kitchen.work_in_view(self, station: Station) -> List<Text> {
  var jobs = List<Text>()
  for id in @bays.keys().sorted().sorted_by(id => @bays[id].hour) {
    if @bays[id].station != station or @stations_at_work(id).any(other => other != station) {
      continue
    }

    for instruction in @server.flight(id).preview(50) {
      jobs.push("{id} {replies.instruction_text(instruction)}")
    }
  }

  jobs
}

fn Kitchen.fetch(edit self, station: Station, window: Size) {
  in_view = @work_in_view(station)
  edit terminal = @terminals.get_or_insert(station.name, Terminal {})
  first_new = terminal.received.size
  room = max(terminal.done + window - first_new, 0)
  @server.top_up(station.name, window)
  for at, job in replies.unconfirmed_jobs(@server.line(station.name), window) {
    index = terminal.done + at
    expect job.starts_with("{index + 1} ")
    if index == terminal.received.size { terminal.received.push(job) }
    expect job == terminal.received[index]
  }

  new_jobs = in_view.first_items(room)
  expect terminal.received[first_new..]
    == List.filled_by(new_jobs.size, at => "{first_new + at + 1} {new_jobs[at]}")
}

// A flight is ready, and could be closed, just when its real carts are right and nobody is at work
// on them.
fn Kitchen.check_readiness(self) {
  for id, bay in @bays {
    is_ready =
      bay.loaded() == bay.wanted and bay.unmet_pins() == 0 and @stations_at_work(id).is_empty()
    expect (@server.progress(@server.flight(id)) == :ready) == is_ready

    var trial = copy @server
    if is_ready {
      expect trial.close_flight(id, Moment.epoch()) succeeds
    } else {
      expect trial.close_flight(id, Moment.epoch()) fails :unready
    }
  }
}

// SENT shows just what the terminals have received for a flight, and have yet to carry out.
fn Kitchen.check_sent(self) {
  for id, _ in @bays {
    var held = List<Text>()
    for station, terminal in @terminals {
      for job in terminal.received[terminal.done..] {
        words = job.words().list()
        if words[1] == id { held.push("{station} {words[0]} {words[2..].join(" ")}") }
      }
    }

    expect @server.unconfirmed(id).map(replies.unconfirmed_text) == held
  }
}

// LOADED shows the real carts: the layout's slots in loading order, and then the rest.
fn Kitchen.check_loaded(self) {
  for id, bay in @bays {
    // A cart's name is one letter and a slot's number one digit, so slots sort as text.
    slots = bay.trays.keys().sorted().sorted_by(slot => {
      if bay.cabins.has(slot) {
        bay.carts.find(slot[..1]) else panic("that slot has no cart")
      } else {
        bay.carts.size
      }
    })

    expect replies.cart_contents(@server.flight(id).plan, @server.confirmed_trays(id))
      == slots.map(slot => "{slot} {bay.trays[slot]}")
  }
}

// RACK shows the real rack.
fn Kitchen.check_racks(self) {
  for id, bay in @bays {
    expect replies.rack_contents(@server.confirmed_rack(id)) == tally(bay.rack)
  }
}

// Staff throw away what SCRAP lists. That has to be each tray that the line can do without.
fn Kitchen.scrap(edit self, id: Str) {
  if not @bays.has(id) {
    expect @server.scrap(id) fails :missing
    return
  }

  var unconfirmed = List<Text>()
  for _, terminal in @terminals {
    unconfirmed.append(terminal.received[terminal.done..].filter(job => job.words().get(1) == id))
  }

  edit rack = @bays[id].rack
  var binned = List<Text>()
  for at in reverse 0..rack.size {
    if is_enough(rack[..at] + rack[at + 1..], unconfirmed) { binned.push(rack.remove(at)) }
  }

  scrap = @server.scrap(id)
  expect replies.rack_contents(scrap.written_off) == tally(binned)
  expect replies.rack_contents(scrap.left) == tally(rack)
}

// Whether each of these jobs would find the spare tray that it asks for.
fn is_enough(take rack: List<Text>, jobs: [Text]) -> Bool {
  for job in jobs {
    words = job.words().list()[2..]
    if words is ["SWAP" | "REMOVE", _, unwanted, ..] { rack.push(unwanted) }
    if words.last() == "SPARE" {
      _ = rack.remove(rack.find(words[words.size - 2]) else return false)
    }
  }

  true
}

// Lists trays as `meal count`. The meals are declared in the order of their names.
fn tally(trays: [Text]) -> List<Text> {
  Meal.all
    .filter(meal => trays.has(meal.name))
    .map(meal => "{meal.name} {trays.count(tray => tray == meal.name)}")
}

// Returns false if the terminal has nothing to do.
fn Kitchen.work(edit self, station: Station) -> Bool {
  edit terminal = @terminals.get_or_insert(station.name, Terminal {})
  job = terminal.received.get(terminal.done) else return false
  words = job.words().list()
  @bays[words[1]].carry_out(words[2..])
  terminal.done += 1
  @server.confirm(station.name, terminal.done)
  true
}

fn Bay.carry_out(edit self, words: [Str]) {
  match words {
    ["ADD", slot, meal, source] => @put_in(slot, meal, source)
    ["SWAP", slot, unwanted, meal, source] => {
      @take_out(slot, unwanted)
      @put_in(slot, meal, source)
    }
    ["REMOVE", slot, unwanted] => @take_out(slot, unwanted)
    else => panic("that isn't an instruction")
  }
}

fn Bay.put_in(edit self, slot: Str, meal: Str, source: Str) {
  expect not @trays.has(slot)
  match source {
    "NEW" => expect not @rack.has(meal)
    "SPARE" => _ = @rack.remove(@rack.find(meal) else panic("there's no such spare"))
    else => expect @trays.swap_remove(source) == meal
  }

  @trays[slot] = meal
}

fn Bay.take_out(edit self, slot: Str, meal: Str) {
  expect @trays.swap_remove(slot) == meal
  @rack.push(meal)
}

// Counts the trays by cabin and meal.
fn Bay.loaded(self) -> Map<Text, Int> {
  var counts = Map<Text, Int>()
  for slot, meal in @trays {
    counts.increment("{@cabins.get(slot) else "nowhere"}:{meal}")
  }

  counts
}

fn Bay.unmet_pins(self) -> Int { @pins.count((slot, meal) => @trays.get(slot) != meal) }

// Follows all the instructions, and returns how many there were.
fn Kitchen.finish(edit self) -> Int {
  var total = 0
  loop {
    before = total
    for station in Station.all {
      @fetch(station, 5)
      while @work(station) { total += 1 }
    }

    if total == before { return total }
  }
}

test "whatever is revised and whenever, the carts end up with exactly the latest meals" (
  steps: List<Step>,
) {
  var kitchen = Kitchen { server: State.new() }
  for step in steps {
    match step {
      :plan(order) => kitchen.plan(order)
      :fetch(station, size) => kitchen.fetch(station, 1 + 2 * size)
      :confirm(station, count) => for _ in 0..=count { _ = kitchen.work(station) }
      :scrap(flight) => kitchen.scrap(flight.name)
    }

    kitchen.check_readiness()
    kitchen.check_sent()
    kitchen.check_loaded()
    kitchen.check_racks()
  }

  _ = kitchen.finish()
  for id, bay in kitchen.bays {
    expect bay.loaded() == bay.wanted and bay.unmet_pins() == 0
    expect kitchen.server.progress(kitchen.server.flight(id)) == :ready
  }
}

// The steps above seldom leave a line with a long run of work that uses the rack.
test "whatever a line has yet to confirm, SCRAP leaves just the trays that it needs" (
  orders: [Order; 6],
  confirmations: [Few; 6],
) {
  var kitchen = Kitchen { server: State.new() }
  for at, order in orders {
    kitchen.plan(Order { ..order, flight: :first, station: :north })
    kitchen.fetch(:north, 100)
    if at < 2 { _ = kitchen.finish() }
    for _ in 0..confirmations[at] { _ = kitchen.work(:north) }
    if at > 2 { kitchen.scrap("first") }
    kitchen.check_racks()
  }

  _ = kitchen.finish()
  kitchen.check_racks()
}

fn trays_of_meal(counts: Map<Text, Int>, meal: Meal) -> Int {
  Cabin.all.sum(cabin => counts.get("{cabin.name}:{meal.name}") else 0)
}

// How many of the first lot's trays the second has no match for.
fn excess(first: Map<Text, Int>, second: Map<Text, Int>) -> Int {
  first.map((choice, count) => max(count - (second.get(choice) else 0), 0)).sum()
}

test "a revision builds only what's missing, and touches only what has to change" (
  orders: List<Order>,
) {
  var kitchen = Kitchen { server: State.new() }, most_ever_wanted = Map<Meal, Int>()
  for order in orders {
    kitchen.plan(Order { ..order, flight: :first })
    before = kitchen.bays["first"]
    instructions = kitchen.finish()
    after = kitchen.bays["first"]
    expect after.loaded() == after.wanted and after.unmet_pins() == 0

    missing = excess(before.wanted, before.loaded())
    unwanted = excess(before.loaded(), before.wanted)

    // A pin can make two trays trade places.
    expect missing <= instructions <= missing + unwanted + 2 * before.unmet_pins()

    for meal in Meal.all {
      needed = max(most_ever_wanted.get(meal) else 0, trays_of_meal(after.wanted, meal))
      most_ever_wanted[meal] = needed
      expect (after.trays.values() + after.rack).count(held => held == meal.name) == needed
    }
  }
}
