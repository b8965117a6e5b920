// The rules that every change has to follow. rules/ has a file for each subject, with its tests
// beside it. They're written apart from the code that changes an order on purpose, so that a slip
// there breaks one of them.
part of state

pub State is saved_state.Stored {
  keeps_members = true
  keeps_jobs = true
  staff_role = Role.technician.rank()  // The lowest rank for an export that takes `Staff`.

  // This runs after every change, whichever mutation, job or sign-up made it. If a rule is broken,
  // nothing is saved. Each `proved require` has `stet prove` show that no mutation breaks its rule.
  fn rules(before: State, after: State, edit tx: saved_state.Tx) {
    // A new table won't compile until it's listed here, as a reminder to give it rules.
    State { names: _, companies: _, employers: _, orders: _, notes: _ } = after
    change = Change { before, after }

    // Only the first broken rule is named, so those about one step come before the general ones.
    offer_rules.check_change(change, edit tx)
    check_in_rules.check_change(change, edit tx)
    redyeing_rules.check_change(change, edit tx)
    order_rules.check_change(change, edit tx)
    history_rules.check_change(change, edit tx)
    roll_rules.check_change(change, edit tx)
    people_rules.check_change(change, edit tx)
    note_rules.check_change(change, edit tx)

    // Only a function that has such a line passes its helpers' on, to be proved of each mutation.
    // Without it, they'd have to be true of any two states at all.
    proved require true
  }

  // A release also tests this on the orders that it starts with.
  fn invariants(before: State, after: State, edit checks: saved_state.Checks) {
    change = Change { before, after }
    offer_rules.check_rows(change, edit checks)
    redyeing_rules.check_rows(change, edit checks)
    roll_rules.check_rows(change, edit checks)
    proved require true  // as in `rules`
  }
}
