// Answers line terminals.
import server/rules
import ./names { LineName }
import ./protocol { LineRequest, Window }
import ./replies
import ./state { database }

pub fn answer(request: LineRequest, name: LineName) -> Text {
  match request {
    :fetch(window) => fetch(name, window)
    :confirm(number) => {
      database.change(rules.no_caller(), (state, _) => state.confirm(name, number))
      "OK"
    }
  }
}

// The reply comes from what's saved, so a crash can't give its numbers to other instructions. It
// repeats whatever is unconfirmed, so a reply that's lost does no harm.
fn fetch(name: LineName, window: Window) -> Text {
  if database.state().can_top_up(name, window) {
    database.change(rules.no_caller(), (state, _) => state.top_up(name, window))
  }

  replies.listing(replies.unconfirmed_jobs(database.state().line(name), window))
}
