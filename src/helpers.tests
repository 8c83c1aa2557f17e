// Helpers that the other tests share.
import ./names { Name }
import ./plans { Plan, Slot, Trays }
import ./protocol

pub fn name(text: Str) -> Name { Name.of(text) else panic("a test has a bad name") }

// Words a PLAN request. Any PINS and MIX go at the end of `meals`.
pub fn plan(
  revision: Int,
  meals: Str,
  flight: Str = "BA1",
  line: Str = "north",
  departure: Str = "2027-01-08T14:00:00Z",
  carts: Str = "A:y:4",
) -> Text {
  "PLAN {flight} {revision} {line} {departure} CARTS {carts} MEALS {meals}"
}

// Reads a PLAN request as the server does.
pub fn parsed_plan(request: Str) -> Plan {
  :plan(_, parsed) = protocol.parse_planner_request(request) else panic("that isn't a plan")
  parsed
}

// Makes a flight's first plan from the lists of a PLAN request.
pub fn plan_of(carts: Str, meals: Str) -> Plan { parsed_plan(plan(1, meals, carts: carts)) }

// Reads a picture of some carts, such as "A=veg,-,beef B=fish", where a dash is an empty slot.
pub fn trays_of(picture: Str) -> Trays {
  var trays: Trays = Map()
  for word in picture.words() {
    (cart, meals) = word.cut('=')
    for index, meal in (meals else "").split(',').list() {
      if meal != "-" {
        trays[Slot { cart: name(cart), number: index + 1 }] = name(meal)
      }
    }
  }

  trays
}
