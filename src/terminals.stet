// Answers line terminals.
import server/listener
import server/rules
import ./names { LineName }
import ./protocol { LineRequest, Window }
import ./replies
import ./state { database, State }

pub fn answer(edit connection: listener.Connection, request: LineRequest, name: LineName) -> Text {
  match request {
    :fetch(window, wait) => {
      wait_for_work(edit connection, name, wait)
      fetch(name, window)
    }
    :confirm(number) => {
      confirm(name, number)
      "OK"
    }
  }
}

// Also returns if the terminal sends another request, so that it isn't held up.
fn wait_for_work(edit connection: listener.Connection, name: LineName, wait: Duration) {
  connection.mark_idle()  // Nothing has been sent yet, so a shutdown can drop this request.
  deadline = Clock.monotonic() + wait
  while Clock.monotonic() < deadline and not database.state().has_work_for(name) {
    news = database.watch(state => state.has_work_for(name))
    time_left = deadline - Clock.monotonic()
    if connection.wait_for_input_or(news.key, time_left, () => news.is_due())
        is not :condition_met {
      return
    }
  }
}

// The reply comes from what's saved, so a crash can't give its numbers to other instructions. It
// repeats whatever is unconfirmed, so a reply that's lost does no harm.
fn fetch(name: LineName, window: Window) -> Text {
  claim before State.top_up(_, line, size) { line == name and size == window }

  if database.state().can_top_up(name, window) {
    database.change(rules.no_caller(), (state, _) => state.top_up(name, window))
  }

  replies.listing(replies.unconfirmed_jobs(database.state().line(name), window))
}

fn confirm(name: LineName, number: Int) {
  claim before State.confirm(_, line, confirmed) { line == name and confirmed == number }

  database.change(rules.no_caller(), (state, _) => state.confirm(name, number))
}
