// The instructions that a line follows, and what they do to a flight's trays.
import server/store
import ./for_proofs/rack_lemmas { needed, net_change }
import ./names { Meal }
import ./plans { Slot, Trays }
import ./racks { Rack }

// Where a tray comes from: it's built, taken from the flight's spare rack, or moved from a slot.
pub type Source = new | spare | slot(Slot)

// A tray that's swapped out or removed goes to the flight's spare rack.
pub type Instruction =
  | add(slot: Slot, meal: Meal, source: Source)
  | swap(slot: Slot, unwanted: Meal, meal: Meal, source: Source)
  | remove(slot: Slot, unwanted: Meal)

// The slot that the instruction is for.
pub fn Instruction.destination(self) -> Slot {
  match self {
    :add(slot, _, _) | :swap(slot, _, _, _) | :remove(slot, _) => slot
  }
}

// The meal that it puts on the spare rack, if any.
fn Instruction.spare_left(self) -> Meal? {
  if self is :swap(_, unwanted, _, _) | :remove(_, unwanted) { unwanted } else { none }
}

// The meal that it takes from the spare rack, if any.
fn Instruction.spare_taken(self) -> Meal? {
  if self is :add(_, meal, :spare) | :swap(_, _, meal, :spare) { meal } else { none }
}

pub spec fn builds(instruction: Instruction, meal: Meal) -> Bool {
  match instruction {
    :add(_, built, source) | :swap(_, _, built, source) => built == meal and source is :new
    :remove(_, _) => false
  }
}

// Where a flight's finished trays are. Only following an instruction or scrapping can change that.
pub type Load { pub readonly trays: Trays, pub readonly spares: Rack }

pub Load is store.Row

pub fn Load.new() -> Load { Load { trays: Map(), spares: Map() } }

// The slot holds what the instruction says it does, and the tray that it asks for is there.
pub spec fn Load.can_follow(self, instruction: Instruction) -> Bool {
  match instruction {
    :add(slot, meal, source) => not @trays.has(slot) and @can_supply(meal, source)
    :swap(slot, unwanted, meal, source) =>
      @trays.get(slot) == unwanted and unwanted != meal and @can_supply(meal, source)
    :remove(slot, unwanted) => @trays.get(slot) == unwanted
  }
}

spec fn Load.can_supply(self, meal: Meal, source: Source) -> Bool {
  match source {
    :new => true
    :spare => @spares.has(meal)
    :slot(origin) => @trays.get(origin) == meal
  }
}

// How many trays of a meal there are, in the carts and on the spare rack.
pub spec fn Load.finished(self, meal: Meal) -> Int {
  @trays.count((_, held) => held == meal) + (@spares.get(meal) else 0)
}

// Only the slots and spare trays that the instruction names change. No tray is lost, and none
// appears unless it's built.
pub spec fn Load.results_from(self, before: Load, instruction: Instruction) -> Bool {
  (every slot: Slot {
    @trays.get(slot) == meal_after(instruction, slot, before.trays.get(slot))
  })
    and every meal: Meal {
      @finished(meal) == before.finished(meal) + Int(builds(instruction, meal))
        and racks.count(@spares, meal)
          == racks.count(before.spares, meal) + rack_change(instruction, meal)
    }
}

// How many trays of the meal the spare rack gains by the instruction.
pub spec fn rack_change(instruction: Instruction, meal: Meal) -> Int {
  match instruction {
    :add(_, wanted, source) => -Int(wanted == meal and source is :spare)
    :swap(_, unwanted, wanted, source) =>
      Int(unwanted == meal) - Int(wanted == meal and source is :spare)
    :remove(_, unwanted) => Int(unwanted == meal)
  }
}

pub spec fn meal_after(instruction: Instruction, slot: Slot, before: Meal?) -> Meal? {
  match instruction {
    :add(filled, meal, _) | :swap(filled, _, meal, _) if filled == slot => meal
    :add(_, _, :slot(emptied)) | :swap(_, _, _, :slot(emptied)) | :remove(emptied, _)
      if emptied == slot => none
    else => before
  }
}

// An instruction says what each of the slots that it names held before it.
pub spec fn meal_before(instruction: Instruction, slot: Slot, after: Meal?) -> Meal? {
  match instruction {
    :add(_, meal, :slot(origin)) | :swap(_, _, meal, :slot(origin)) if origin == slot => meal
    :swap(cleared, unwanted, _, _) | :remove(cleared, unwanted) if cleared == slot => unwanted
    :add(filled, _, _) if filled == slot => none
    else => after
  }
}

pub fn Load.follow(edit self, instruction: Instruction) {
  proved require @can_follow(instruction)
  claim @results_from(old self, instruction)

  match instruction {
    :add(slot, meal, source) => @put_in(slot, meal, source)
    :swap(slot, unwanted, meal, source) => {
      @take_out(slot, unwanted)
      @put_in(slot, meal, source)
    }
    :remove(slot, unwanted) => @take_out(slot, unwanted)
  }
}

fn Load.put_in(edit self, slot: Slot, meal: Meal, source: Source) {
  // **No instruction puts a tray into an occupied slot.**
  proved require not @trays.has(slot)
  proved require @can_supply(meal, source)

  match source {
    :new => {}
    :spare => racks.take_off(edit @spares, meal)
    :slot(origin) => @trays.swap_remove(origin)
  }

  @trays[slot] = meal
}

fn Load.take_out(edit self, slot: Slot, meal: Meal) {
  proved require @trays.get(slot) == meal

  @trays.swap_remove(slot)
  racks.put_on(edit @spares, meal)
}

// The spare rack as it was before these instructions, if they're the last that the load counts.
pub fn Load.rack_before(self, run: [Instruction]) -> Rack {
  claim every meal: Meal {
    racks.count(result, meal) == racks.count(@spares, meal) - net_change(run, meal)
  }

  var rack = @spares
  for at, instruction in reverse run {
    invariant every meal: Meal {
      racks.count(rack, meal) == racks.count(@spares, meal) - net_change(run[at..], meal)
    }

    if instruction.spare_taken() is some(meal) { racks.put_on(edit rack, meal) }
    if instruction.spare_left() is some(meal) { racks.take_off(edit rack, meal) }
  }

  rack
}

// Writes off the trays that were on the rack before the `unconfirmed` instructions, and returns
// them. Those instructions were sent and can't be changed, so any tray that they need is left.
pub fn Load.scrap(edit self, unconfirmed: [Instruction]) -> Rack {
  claim identical(@trays, old @trays)
  claim every meal: Meal {
    racks.count(@spares, meal) == needed(unconfirmed, meal) + net_change(unconfirmed, meal)
      and racks.count(result, meal) == racks.count(old @spares, meal) - racks.count(@spares, meal)
  }

  var scrapped = @rack_before(unconfirmed), arrivals: Rack = Map()
  spec start = scrapped
  for at, instruction in unconfirmed {
    invariant every meal: Meal {
      racks.count(scrapped, meal) == racks.count(start, meal) - needed(unconfirmed[..at], meal)
        and racks.count(arrivals, meal)
          == needed(unconfirmed[..at], meal) + net_change(unconfirmed[..at], meal)
    }

    if instruction.spare_left() is some(meal) { racks.put_on(edit arrivals, meal) }
    if instruction.spare_taken() is some(meal) {
      if arrivals.has(meal) {
        racks.take_off(edit arrivals, meal)
      } else {
        racks.take_off(edit scrapped, meal)
      }
    }
  }

  @spares = arrivals
  scrapped
}

// Puts the trays back as they were before the instruction, if it's the last that they count.
pub fn undo(edit trays: Trays, instruction: Instruction) {
  claim every slot: Slot {
    trays.get(slot) == meal_before(instruction, slot, (old trays).get(slot))
  }

  match instruction {
    :add(slot, _, _) => trays.swap_remove(slot)
    :swap(slot, unwanted, _, _) | :remove(slot, unwanted) => trays[slot] = unwanted
  }

  if instruction is :add(_, meal, :slot(origin)) | :swap(_, _, meal, :slot(origin)) {
    trays[origin] = meal
  }
}
