// Writes values as the protocol's text.
import ./loads { Instruction, Source }
import ./plans { Slot }

pub fn instruction_text(instruction: Instruction) -> Text {
  match instruction {
    :add(slot, meal, source) => "ADD {slot_text(slot)} {meal} {source_text(source)}"
    :swap(slot, unwanted, meal, source) =>
      "SWAP {slot_text(slot)} {unwanted} {meal} {source_text(source)}"
    :remove(slot, unwanted) => "REMOVE {slot_text(slot)} {unwanted}"
  }
}

fn source_text(source: Source) -> Text {
  match source {
    :new => "NEW"
    :spare => "SPARE"
    :slot(slot) => slot_text(slot)
  }
}

fn slot_text(slot: Slot) -> Text { "{slot.cart}:{slot.number}" }
