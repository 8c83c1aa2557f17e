import ./helpers { plan_of, trays_of }
import ./replies

// Follows instructions until the load matches the picture, and returns them. The carts are loaded
// in the order B, A.
fn work(edit load: Load, picture: Str) -> List<Text> {
  order = plan_of("B:y:3 A:y:3", "").loading_order()
  target = trays_of(picture).filter((slot, _) => order.has(slot))
  var followed = List<Text>()
  while next_instruction(load, target, order) is some(instruction) {
    load.follow(instruction)
    followed.push(replies.instruction_text(instruction))
  }

  expect load.trays == trays_of(picture)
  followed
}

fn corrections(before: Str, after: Str) -> List<Text> {
  var load = Load.new()
  _ = work(edit load, before)
  work(edit load, after)
}

expect corrections("", "A=veg B=beef,-,veg")
  == ["ADD B:1 beef NEW", "ADD B:3 veg NEW", "ADD A:1 veg NEW"]

expect corrections("A=veg,beef", "A=veg,beef").is_empty()
expect corrections("A=veg,beef", "A=veg,fish") == ["SWAP A:2 beef fish NEW"]
expect corrections("A=veg,beef B=fish", "A=veg") == ["REMOVE B:1 fish", "REMOVE A:2 beef"]
expect corrections("A=veg", "B=veg") == ["ADD B:1 veg A:1"]

test "two trays can trade places when no slot is free" {
  expect corrections("A=veg B=beef", "A=beef B=veg")
    == ["SWAP B:1 beef veg A:1", "ADD A:1 beef SPARE"]
}

test "removed trays are used again before any is built" {
  var load = Load.new()
  for picture in ["A=veg,veg", ""] { _ = work(edit load, picture) }
  expect work(edit load, "B=veg,veg,veg")
    == ["ADD B:1 veg SPARE", "ADD B:2 veg SPARE", "ADD B:3 veg NEW"]
}

test "a misplaced tray is used before a spare one" {
  var load = Load.new()
  for picture in ["A=veg,veg", "A=veg"] { _ = work(edit load, picture) }
  expect work(edit load, "B=veg") == ["ADD B:1 veg A:1"]
}
