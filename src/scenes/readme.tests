// The examples in README.md.
import server/scenarios { start }
import ./support { send, with_server }

with scenarios

const readme: [u8] = embed "../../README.md"

// The sender is "P" for the planner, or "L" for the line.
data Exchange { sender: Text, request: Text, reply: Text = "" }

fn exchanges_in(page: Str) -> List<Exchange> {
  var exchanges = List<Exchange>()
  for row in page.lines() {
    if row.starts_with("    P> ") or row.starts_with("    L> ") {
      exchanges.push(Exchange { sender: row[4..5], request: row[7..] })
    } else if row.strip_prefix(" ".repeat(7)) is some(reply) {
      exchanges[exchanges.size - 1].reply.add("{reply}\n")
    }
  }

  exchanges
}

test "each request in README.md gets the reply that's shown" {
  exchanges = exchanges_in(readme.utf8_lossy())
  expect exchanges.any(exchange => exchange.request.starts_with("CLOSE"))
  with_server(() => {
    start(["PLANNER_TOKENS=ann:a-token-for-the-planner", "LINE_TOKENS=north:a-token-for-the-line"])
    for exchange in exchanges {
      expect send(exchange.sender, "{exchange.request}\n") == exchange.reply
    }
  })
}
