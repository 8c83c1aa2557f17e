// Answers planners.
import runtime
import server/rules
import server/saved_state
import ./access { Keys }
import ./memory
import ./protocol { PlannerRequest }
import ./rejection { Rejection }
import ./replies
import ./state { database, State }

const preview_size = 50

pub fn answer(request: PlannerRequest, keys: Keys) -> Text {
  // A planner's other requests change nothing.
  claim if request is not :plan(_, _) | :close(_) | :scrap(_, _) {
    saved_state.Database.change never called
  }

  // Trays are written off only by SCRAP, on the flight that it names and under its own label.
  claim before State.scrap(_, id) { request is :scrap(asked, _) and asked == id }
  claim before State.scrap_once(_, id, label) { request == :scrap(id, label) }

  match request {
    :plan(id, plan) => {
      // A flight on a mistyped line would never be built.
      if not keys.has_line(plan.line) { fail Rejection.no_line }
      reading = read_memory()
      database.change(rules.no_caller(), (state, _) => state.submit_plan(id, plan, reading))
      "OK"
    }
    :close(id) => {
      database.change(rules.no_caller(), (state, tx) => state.close_flight(id, tx.now))
      "OK"
    }
    // A label's reply is saved with its scrap, so there `scrap_once` calls `scrap_text` itself.
    :scrap(id, some(label)) =>
      database.change(rules.no_caller(), (state, _) => state.scrap_once(id, label))
    :scrap(id, none) => {
      scrap = database.change(rules.no_caller(), (state, _) => state.scrap(id))
      replies.scrap_text(scrap)
    }
    :flights => replies.listing(database.state().open_flights().map(id => "{id}"))
    :show(id) => "OK {replies.plan_text(database.state().flight(id).plan)}"
    :status(id) => {
      state = database.state()
      flight = state.flight(id)
      "OK {flight.plan.revision} {state.progress(flight).name}"
    }
    :carts(id) => {
      flight = database.state().flight(id)
      replies.listing(replies.cart_contents(flight.plan, flight.target))
    }
    :queue(id) => {
      unsent = database.state().flight(id).preview(preview_size)
      replies.listing(unsent.map(replies.instruction_text))
    }
    :sent(id) => replies.listing(database.state().unconfirmed(id).map(replies.unconfirmed_text))
    :loaded(id) => {
      state = database.state()
      replies.listing(replies.cart_contents(state.flight(id).plan, state.confirmed_trays(id)))
    }
    :rack(id) => replies.listing(replies.rack_contents(database.state().confirmed_rack(id)))
  }
}

// A change can't ask the runtime. The reading leaves the flights out, so it stays good even if
// other plans are accepted before this one's turn.
fn read_memory() -> memory.Reading? {
  memory.Reading {
    limit: try runtime.read(:memory_limit),
    used_outside_flights: (try runtime.read(:memory_long_lived)) - database.state().memory_held(),
  }
}
