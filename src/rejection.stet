// Why a request was rejected. The client gets "ERR" and the case's name, and nothing has changed.
// README.md lists every error, including `down` and `too_long`, which src/talk.stet sends.
pub type Rejection =
  | denied      // The connection didn't begin with a valid token.
  | busy        // The server has too many connections, or this address too many wrong tokens.
  | unknown     // There's no such command for this kind of client.
  | bad         // An argument is missing, malformed or out of range.
  | duplicate   // A plan lists a cart twice or one cabin's meal twice, or pins a slot twice.
  | too_large   // A plan has too many carts, slots, meal counts or pins, or is too long as shown.
  | overfull    // A cabin has more meals than its carts have slots.
  | no_slot     // A pin's slot isn't in the plan's layout.
  | overpinned  // A cabin has more pins of a meal than its count.
  | no_line     // A plan names a line that has no token.
  | missing     // There's no such open flight.
  | closed      // The flight has been closed.
  | unready     // The flight has instructions that are unsent or unconfirmed.
  | stale       // The revision isn't the flight's next one.
  | full        // There's no room for another flight or label, or no memory for a plan.
  | unsent      // No instruction with that number has been sent.
  | sequence    // An earlier instruction has to be confirmed first.
