// Why a request was rejected. The client gets "ERR" and the case's name, and nothing has changed.
pub type Rejection =
  | denied     // The connection didn't begin with a valid token.
  | busy       // This address has tried too many wrong tokens, and has to wait.
  | unknown    // There's no such command for this kind of client.
  | bad        // An argument is missing, malformed or out of range.
  | duplicate  // A plan lists a cart twice, or one cabin's meal twice.
  | too_large  // A plan has too many carts, slots or meal counts.
  | overfull   // A cabin has more meals than its carts have slots.
  | no_line    // A plan names a line that has no token.
  | missing    // There's no such open flight.
  | closed     // The flight has been closed.
  | unready    // The flight has instructions that are unsent or unconfirmed.
  | stale      // The revision isn't the flight's next one.
  | full       // There are too many open flights.
  | unsent     // No instruction with that number has been sent.
  | sequence   // An earlier instruction has to be confirmed first.
