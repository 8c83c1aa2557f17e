import ./helpers { plan_of, trays_of }

test "empty carts are filled in loading order, each with its own cabin's meals" {
  plan = plan_of("B:y:2 J:j:2 A:y:3", "y:veg:1 j:beef:1 y:fish:0 y:beef:3")
  expect allocate(plan, Map()) == trays_of("B=veg,beef J=beef A=beef,beef")
}

test "trays that are still wanted stay where they are, however the counts are listed" {
  plan = plan_of("A:y:5", "y:veg:2 y:beef:2")
  expect allocate(plan, trays_of("A=beef,-,beef,beef,veg")) == trays_of("A=beef,-,beef,veg,veg")
}

test "a tray doesn't stay in a slot that's gone, or in a cart that now serves another cabin" {
  plan = plan_of("A:y:1 B:j:2 C:y:2", "y:veg:3 j:beef:1")
  expect allocate(plan, trays_of("A=veg,veg B=veg")) == trays_of("A=veg B=beef C=veg,veg")
}

test "a changed meal takes the slot of the tray that it replaces, and not an earlier empty one" {
  plan = plan_of("A:y:3", "y:beef:1 y:fish:1")
  expect allocate(plan, trays_of("A=-,beef,veg")) == trays_of("A=-,beef,fish")
}

expect allocate(plan_of("", ""), trays_of("A=veg")).is_empty()
expect allocate(plan_of("A:y:9", "j:veg:1"), Map()) fails :overfull

test "a plan is refused exactly when a cabin has more meals than slots" {
  (veg, beef, fish) = (each(0..=4), each(0..=4), each(0..=3))
  plan = plan_of("A:y:1 J:j:2 B:y:2", "y:veg:{veg} j:fish:{fish} y:beef:{beef} {each("", "MIX")}")
  sent_trays = trays_of(each("", "A=fish J=veg,veg B=-,beef", "A=veg,veg B=veg,veg Z=fish"))
  if veg + beef <= 3 and fish <= 2 {
    expect allocate(plan, sent_trays).size == veg + beef + fish
  } else {
    expect allocate(plan, sent_trays) fails :overfull
  }
}

test "a pin is one of its cabin's meals, and the rest are placed around it" {
  plan = plan_of("A:y:3 B:y:2", "y:beef:2 y:veg:2 PINS B:2:beef A:1:veg")
  expect allocate(plan, Map()) == trays_of("A=veg,beef,veg B=-,beef")
}

test "a pin on an empty slot displaces the latest tray of its meal, if that makes too many" {
  sent_trays = trays_of("A=veg,veg")
  expect allocate(plan_of("A:y:4", "y:veg:2 PINS A:4:veg"), sent_trays) == trays_of("A=veg,-,-,veg")
  expect allocate(plan_of("A:y:4", "y:veg:3 PINS A:4:veg"), sent_trays)
    == trays_of("A=veg,veg,-,veg")
}

expect allocate(plan_of("A:y:1 J:j:1", "y:veg:1 PINS J:1:veg"), Map()) fails :overpinned
expect allocate(plan_of("A:y:1", "y:veg:0 PINS A:1:veg"), trays_of("A=veg")) fails :overpinned
expect allocate(plan_of("A:y:1", "y:veg:1 PINS A:2:veg"), trays_of("A=-,veg")) fails :no_slot

test "with MIX, an unwanted tray's slot is taken even in the cart that has the greater share" {
  plan = plan_of("A:y:2 B:y:2", "y:veg:2 MIX")
  expect allocate(plan, trays_of("B=veg,beef")) == trays_of("B=veg,veg")
}

test "with MIX, a tray goes from the cart with the greatest share, and not the most trays" {
  plan = plan_of("A:y:2 B:y:6", "y:veg:2 MIX")
  expect allocate(plan, trays_of("A=veg B=veg,veg")) == trays_of("B=veg,veg")
}

test "with MIX, a pin counts toward its cart's share, even from a later slot" {
  plan = plan_of("A:y:3 B:y:3", "y:veg:2 PINS A:3:veg MIX")
  expect allocate(plan, trays_of("A=veg B=veg")) == trays_of("A=-,-,veg B=veg")
}

test "with MIX, shares that are very close aren't taken for a tie" {
  // Before the last tray, A has 999/1000 and B has 998/999.
  target = allocate(plan_of("A:y:1000 B:y:999", "y:veg:1998 MIX"), Map())
  expect target.size == 1998 and not target.has(Slot { cart: "A", number: 1000 })
}
