// Writes values as the protocol's text.
import time
import ./lines { Line, Unconfirmed }
import ./loads { Instruction, Source }
import ./plans { Plan, Slot, Trays }
import ./racks { Rack, Scrap }

// A count and any remark, followed by that many lines.
pub fn listing(lines: List<Text>, remark: Str = "") -> Text {
  (["OK {lines.size}{remark}"] + lines).join("\n")
}

// The plan as a PLAN request gives it.
pub fn plan_text(plan: Plan) -> Text {
  var text = "{plan.revision} {plan.line} {time.format(plan.departure)} CARTS"
  for name, cart in plan.carts { text.add(" {name}:{cart.cabin}:{cart.size}") }

  text.add(" MEALS")
  for choice, count in plan.meals { text.add(" {choice.cabin}:{choice.meal}:{count}") }

  if not plan.pins.is_empty() { text.add(" PINS") }
  for slot, meal in plan.pins { text.add(" {slot_text(slot)}:{meal}") }

  if plan.is_mixed { text.add(" MIX") }
  text
}

// Each occupied slot, and its meal.
pub fn cart_contents(plan: Plan, trays: Trays) -> List<Text> {
  plan.occupied_slots(trays).map(slot => "{slot_text(slot)} {trays[slot]}")
}

// Each meal and its number of trays, by name.
pub fn rack_contents(rack: Rack) -> List<Text> {
  rack.keys().sorted().map(meal => "{meal} {rack[meal]}")
}

// Lists the trays to throw away, and counts any that were left.
pub fn scrap_text(scrap: Scrap) -> Text {
  left = scrap.left.values().sum()
  listing(rack_contents(scrap.written_off), if left > 0 { " LEFT {left}" } else { "" })
}

// The first of the instructions that a line has yet to confirm, each with its number and flight.
pub fn unconfirmed_jobs(line: Line, limit: Size) -> List<Text> {
  var texts = List<Text>()
  for at, job in line.unconfirmed.first_items(limit) {
    texts.push("{line.number_at(at)} {job.flight} {instruction_text(job.instruction)}")
  }

  texts
}

pub fn unconfirmed_text(entry: Unconfirmed) -> Text {
  "{entry.line} {entry.number} {instruction_text(entry.instruction)}"
}

pub fn instruction_text(instruction: Instruction) -> Text {
  match instruction {
    :add(slot, meal, source) => "ADD {slot_text(slot)} {meal} {source_text(source)}"
    :swap(slot, unwanted, meal, source) =>
      "SWAP {slot_text(slot)} {unwanted} {meal} {source_text(source)}"
    :remove(slot, unwanted) => "REMOVE {slot_text(slot)} {unwanted}"
  }
}

fn source_text(source: Source) -> Text {
  match source {
    :new => "NEW"
    :spare => "SPARE"
    :slot(slot) => slot_text(slot)
  }
}

fn slot_text(slot: Slot) -> Text { "{slot.cart}:{slot.number}" }
