import ./helpers { parsed_plan }

// The lists include their keywords, so that a test can leave one out or misplace it.
fn plan_with(lists: Str) -> Plan { parsed_plan("PLAN BA1 1 north 2027-01-08T14:00:00Z {lists}") }

fn numbered(count: Size, word: fn(Int) -> Text) -> Text { List.filled_by(count, word).join(" ") }

test "a plan keeps its carts and meals in the order given" {
  plan = plan_with("CARTS Y1:economy:3 J1:business:2 MEALS economy:veg:1 business:beef:2")
  expect plan.carts.keys() == ["Y1", "J1"]
  expect plan.carts["J1"] == Cart { cabin: "business", size: 2 }
  expect plan.meals.keys().map(choice => choice.meal) == ["veg", "beef"]
  expect plan.meals.values() == [1, 2]
}

expect plan_with("CARTS MEALS").carts.is_empty()
expect plan_with("CARTS A:y:1 A:j:1 MEALS") fails :duplicate
expect plan_with("CARTS A:y:9 MEALS y:veg:1 y:veg:2") fails :duplicate

test "a malformed plan is rejected" {
  expect plan_with(each("", "CARTS", "MEALS", "MEALS CARTS", "CARTS MEALS MEALS")) fails :bad
  cart = each("A:y", "A:y:0", "A:y:2001", ":y:1", "A:y:1:1", "é:y:1", "A:{"y".repeat(33)}:1")
  expect plan_with("CARTS {cart} MEALS") fails :bad
}

test "a meal count has to be a number in range" {
  count = each("", "-1", "+1", "1.5", "2001", "99999999999999999999")
  expect plan_with("CARTS MEALS y:veg:{count}") fails :bad
}

test "a pin has to be a cart's name, a number from 1 to 2,000 and a meal's name" {
  expect plan_with("CARTS MEALS PINS A:2000:veg").pins[Slot { cart: "A", number: 2000 }] == "veg"
  pin = each("A:2001:veg", "A:-1:veg", "A:veg:1", "A::veg", ":1:veg", "A:1:", "A:1:veg:1", "PINS")
  expect plan_with("CARTS MEALS PINS {pin}") fails :bad
}

expect plan_with("CARTS PINS A:1:veg MEALS") fails :bad
expect plan_with("CARTS MEALS PINS A:1:veg A:01:beef") fails :duplicate

test "MIX has to be the last word" {
  expect plan_with("CARTS MEALS {each("MIX", "PINS MIX", "y:veg:1 PINS A:1:veg MIX")}").is_mixed
  expect plan_with("CARTS MEALS MIX {each("MIX", "PINS", "y:veg:1", "x")}") fails :bad
}

test "PINS and MIX can still be names" {
  request = "PLAN MIX 1 PINS 2027-01-08T14:00:00Z CARTS MIX:PINS:1 MEALS PINS:MIX:1"
  expect parse_planner_request(request) is :plan(_, plan)
    and plan.pins.is_empty()
    and not plan.is_mixed
}

expect parse_planner_request("PLAN BA1 0 north 2027-01-08T14:00:00Z CARTS MEALS") fails :bad
expect parse_planner_request("PLAN BA1 1 north 14:00 CARTS MEALS") fails :bad
expect parse_planner_request("PLAN") fails :bad
expect parse_planner_request("") fails :unknown
expect parse_planner_request([0xff]) fails :unknown

test "a plan may reach each limit, but not pass it" {
  expect plan_with("CARTS {numbered(100, i => "C{i}:y:20")} MEALS").carts.size == 100
  expect plan_with("CARTS {numbered(101, i => "C{i}:y:1")} MEALS") fails :too_large
  expect plan_with("CARTS A:y:2000 B:y:1 MEALS") fails :too_large
  expect plan_with("CARTS MEALS {numbered(100, i => "y:m{i}:0")}").meals.size == 100
  expect plan_with("CARTS MEALS {numbered(101, i => "y:m{i}:0")}") fails :too_large
  expect plan_with("CARTS MEALS PINS {numbered(500, i => "A:{i + 1}:veg")}").pins.size == 500
  expect plan_with("CARTS MEALS PINS {numbered(501, i => "A:{i + 1}:veg")}") fails :too_large
}

expect parse_line_request("FETCH 100") == :fetch(100, 0s)
expect parse_line_request("FETCH 1 300") == :fetch(1, 5m)
expect parse_line_request("FETCH 1 301") fails :bad
expect parse_line_request("CONFIRM 7") == :confirm(7)

test "a line's request needs one number in range" {
  request = each("FETCH", "FETCH 0", "FETCH 101", "CONFIRM 0", "CONFIRM x", "CONFIRM 1 2")
  expect parse_line_request(request) fails :bad
}
