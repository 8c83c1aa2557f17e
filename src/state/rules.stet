// The rules that every change to the store has to keep, including any change that's added later.
part of state

pub State is saved_state.Stored {
  // This runs after every change, and nothing is saved if a rule is broken.
  fn rules(before: State, after: State, edit tx: saved_state.Tx) {
    lines_continue = after.lines.all_changes(before.lines, (_, was, now) => {
      (now else Line.new()).continues(was else Line.new())
    })

    kept = tx.keeps_rule("a sent instruction is never changed or renumbered", lines_continue)
    proved require kept

    has_receipts = after.lines.all_changes(before.lines, (name, was, now) => {
      (now else Line.new()).confirms_only(after.receipts.get(name), was else Line.new())
    })

    kept_sequence =
      tx.keeps_rule("an instruction is forgotten only when it's confirmed", has_receipts)
    proved require kept_sequence

    labels_last = after.scrap_replies.all_changes(before.scrap_replies, ((id, _), was, _) => {
      was is none or not after.flights.has(id)
    })

    kept_labels = tx.keeps_rule("a label keeps its reply while its flight is open", labels_last)
    proved require kept_labels

    // These are proved of every change, and aren't tested as it runs.
    if not tx.skips_proof {
      // One line at most holds a flight's unconfirmed work, and the flight knows which.
      proved require if before.is_valid() { after.is_valid() }

      // A flight is forgotten only once it's finished, and then stays closed.
      proved require if before.is_valid() { after.closes_only_finished(before) }

      // Each instruction is queued once, in order, for its flight's line. It never fills an
      // occupied slot, it keeps the loading order, and it reuses a tray if it can.
      proved require after.sends_what_it_counts(before) or after.is_scrap_of(before)

      // A plan changes only by its next revision, which moves no tray that can stay.
      proved require after.revises_in_turn(before)

      // With no pins and nothing sent, MIX spreads each meal evenly.
      proved require after.mixes_evenly(before)

      // A line confirms one instruction at a time, and only one that was sent.
      proved require every name: LineName { after.line(name).is_step_from(before.line(name)) }

      // By the rules above, what LOADED shows changes only as instructions are confirmed.
      proof confirming_loads(before, after)
      proved require if before.is_valid() and before.can_redo_unconfirmed() {
        after.can_redo_unconfirmed() and after.loads_what_is_confirmed(before)
      }

      // The same goes for RACK, apart from scrapping, and no instruction needs a scrapped tray.
      proof confirming_racks(before, after)
      proved require if before.is_valid() and before.has_spares_for_unconfirmed() {
        after.has_spares_for_unconfirmed()
          and (after.racks_what_is_confirmed(before) or after.is_scrap_of(before))
      }
    }
  }
}
