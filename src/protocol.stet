// Parses a line of text into a request. README.md lists the commands.
import time
import ./names { CartName, FlightId, Label, Name }
import ./plans { Cart, CartSize, Choice, MealCount, Plan, Revision, Slot, Trays }
import ./rejection { Rejection }
import ./replies

pub const max_request_size = 16 << 10  // The largest plan takes about 14 KB before its pins.

pub type SignIn = planner(token: Text) | line(token: Text)

pub type PlannerRequest =
  | plan(FlightId, Plan)
  | close(FlightId)
  | scrap(FlightId, Label?)
  | flights
  | show(FlightId)
  | status(FlightId)
  | carts(FlightId)
  | queue(FlightId)
  | sent(FlightId)
  | loaded(FlightId)
  | rack(FlightId)

pub type LineRequest = fetch(Window, wait: Duration) | confirm(Number)

// How many instructions a line may have that it has yet to confirm.
pub type Window = Int where 1 <= it <= 100
type WaitSeconds = Int where 0 <= it <= 300
type Number = Int where it >= 1

// The token is the rest of the line, since it may have spaces inside it.
pub fn parse_sign_in(line: [u8]) -> SignIn {
  text = parse_text(line).trim()
  kind = text.words().first() else fail Rejection.denied
  token = text.trim_prefix(kind).trim()
  match kind {
    "PLANNER" => :planner(token)
    "LINE" => :line(token)
    else => fail Rejection.denied
  }
}

pub fn parse_line_request(line: [u8]) -> LineRequest {
  match split_words(line)[..] {
    ["FETCH", window] => :fetch(parse_window(window), 0s)
    ["FETCH", window, seconds] => :fetch(parse_window(window), parse_wait(seconds))
    ["CONFIRM", number] => :confirm(Number.of(parse_number(number)) else fail Rejection.bad)
    ["FETCH" | "CONFIRM", ..] => fail Rejection.bad
    else => fail Rejection.unknown
  }
}

pub fn parse_planner_request(line: [u8]) -> PlannerRequest {
  words = split_words(line)
  match words[..] {
    ["PLAN", id, ..] => parse_plan_request(parse_name(id), words[2..])
    ["CLOSE", id] => :close(parse_name(id))
    ["SCRAP", id] => :scrap(parse_name(id), none)
    ["SCRAP", id, "AS", label] => :scrap(parse_name(id), parse_name(label))
    ["FLIGHTS"] => :flights
    ["SHOW", id] => :show(parse_name(id))
    ["STATUS", id] => :status(parse_name(id))
    ["CARTS", id] => :carts(parse_name(id))
    ["QUEUE", id] => :queue(parse_name(id))
    ["SENT", id] => :sent(parse_name(id))
    ["LOADED", id] => :loaded(parse_name(id))
    ["RACK", id] => :rack(parse_name(id))
    ["PLAN" | "CLOSE" | "SCRAP" | "FLIGHTS" | "SHOW" | "STATUS", ..] => fail Rejection.bad
    ["CARTS" | "QUEUE" | "SENT" | "LOADED" | "RACK", ..] => fail Rejection.bad
    else => fail Rejection.unknown
  }
}

fn parse_text(line: [u8]) -> Str { line.utf8() else fail Rejection.unknown }

fn split_words(line: [u8]) -> List<Str> { parse_text(line).words().list() }

fn parse_plan_request(take id: FlightId, words: [Str]) -> PlannerRequest {
  plan = parse_plan(words)
  if not can_be_resent_as_shown(id, plan) { fail Rejection.too_large }
  :plan(id, plan)
}

// SHOW's wording of a plan can be longer than the request that gave it.
fn can_be_resent_as_shown(id: FlightId, plan: Plan) -> Bool {
  "PLAN {id} {replies.plan_text(plan)}".size <= max_request_size
}

// Reads `revision line departure CARTS cart… MEALS count… [PINS pin…] [MIX]`.
fn parse_plan(words: [Str]) -> Plan {
  [revision, line, departure, "CARTS", ..] = words else fail Rejection.bad
  lists = words[4..]
  divider = lists.find("MEALS") else fail Rejection.bad
  (before_mix, after_mix) = cut_at(lists[divider + 1..], "MIX")
  (meals, pins) = cut_at(before_mix, "PINS")
  Plan {
    revision: Revision.of(parse_number(revision)) else fail Rejection.bad,
    line: parse_name(line),
    departure: time.parse(departure) else fail Rejection.bad,
    carts: parse_carts(lists[..divider]),
    meals: parse_meals(meals),
    pins: parse_pins(pins else []),
    is_mixed: match after_mix {
      none => false
      some([]) => true
      else => fail Rejection.bad
    },
  }
}

// The words before the keyword, and those after it if it's there.
fn cut_at(words: [Str], keyword: Str) -> ([Str], [Str]?) {
  at = words.find(keyword) else return (words, none)
  (words[..at], words[at + 1..])
}

// Each word is `cart:cabin:slots`.
fn parse_carts(words: [Str]) -> Map<CartName, Cart> {
  // The carts keep the order of the request, which is their loading order.
  claim if succeeds { are_listed_in(words, result) }

  if words.size > plans.max_carts { fail Rejection.too_large }
  var carts = Map<CartName, Cart>()
  for at, word in words {
    invariant are_listed_in(words[..at], carts)

    (name, cabin, slots) = parse_triple(word)
    if carts.has(name) { fail Rejection.duplicate }
    carts[name] = Cart { cabin, size: CartSize.of(slots) else fail Rejection.bad }
  }

  if carts.values().sum(cart => cart.size) > plans.max_slots { fail Rejection.too_large }
  carts
}

spec fn are_listed_in(words: [Str], carts: Map<CartName, Cart>) -> Bool {
  carts.size == words.size and every at, cart in carts.entry_list() {
    parse_triple(words[at]) returns triple
      and triple == (cart.key, cart.value.cabin, cart.value.size)
  }
}

// Each word is `cabin:meal:count`.
fn parse_meals(words: [Str]) -> Map<Choice, MealCount> {
  if words.size > plans.max_meal_counts { fail Rejection.too_large }
  var meals = Map<Choice, MealCount>()
  for word in words {
    (cabin, meal, count) = parse_triple(word)
    choice = Choice { cabin, meal }
    if meals.has(choice) { fail Rejection.duplicate }
    meals[choice] = MealCount.of(count) else fail Rejection.bad
  }

  meals
}

// Each word is `cart:number:meal`.
fn parse_pins(words: [Str]) -> Trays {
  if words.size > plans.max_pins { fail Rejection.too_large }
  var pins: Trays = Map()
  for word in words {
    (slot, meal) = parse_pin(word)
    if pins.has(slot) { fail Rejection.duplicate }
    pins[slot] = meal
  }

  pins
}

fn parse_pin(word: Str) -> (Slot, Name) {
  [cart, number, meal] = word.split(':').list()[..] else fail Rejection.bad
  slot = Slot { cart: parse_name(cart), number: parse_number(number) }
  if not (1 <= slot.number <= plans.max_slots) { fail Rejection.bad }
  (slot, parse_name(meal))
}

fn parse_triple(word: Str) -> (Name, Name, Int) {
  [first, second, number] = word.split(':').list()[..] else fail Rejection.bad
  (parse_name(first), parse_name(second), parse_number(number))
}

fn parse_window(word: Str) -> Window { Window.of(parse_number(word)) else fail Rejection.bad }

fn parse_wait(word: Str) -> Duration {
  Duration.from_seconds(WaitSeconds.of(parse_number(word)) else fail Rejection.bad)
}

fn parse_name(word: Str) -> Name { Name.of(word) else fail Rejection.bad }

fn parse_number(word: Str) -> Int { word.parse_digits(10) else fail Rejection.bad }
