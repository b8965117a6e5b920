// The rules that every change has to follow. order_rules.stet and redyeing_rules.stet have those
// that are about one order.
part of state

pub State is saved_state.Stored {
  keeps_members = true
  keeps_jobs = true
  staff_role = Role.technician.rank()  // The lowest rank for an export that takes `Staff`.

  // This runs after every change, whichever mutation, job or sign-up made it. If a rule is broken,
  // nothing is saved. Each `proved require` has `stet prove` show that no mutation breaks its rule.
  fn rules(before: State, after: State, edit tx: saved_state.Tx) {
    State { names, companies, employers, orders: _, notes } = after
    change = Change { before, after }
    offer_rules.check_change(change, edit tx)
    check_in_rules.check_change(change, edit tx)
    redyeing_rules.check_change(change, edit tx)
    order_rules.check_change(change, edit tx)
    history_rules.check_change(change, edit tx)
    roll_rules.check_change(change, edit tx)
    (is_staff, is_manager) = (is_by_staff(tx), is_by_manager(tx))

    only_own_name = names.all_changes(before.names, (member_id, _, _) => member_id == tx.user_id)
    kept_names =
      tx.keeps_rule("only a manager can set someone else's name", only_own_name or is_manager)
    proved require kept_names

    only_managers = companies.all_changes(before.companies, (_, _, _) => is_manager)
    kept_companies = tx.keeps_rule("only a manager can add or rename a customer", only_managers)
    proved require kept_companies

    managers_link = employers.all_changes(before.employers, (_, _, _) => is_manager)
    kept_employers = tx.keeps_rule("only a manager says who works for a customer", managers_link)
    proved require kept_employers

    staff_write = notes.all_changes(before.notes, (_, _, _) => is_staff)
    kept_notes = tx.keeps_rule("only staff write notes", staff_write)
    proved require kept_notes

    notes_stay = notes.all_changes(before.notes, ((number, _), was, now) => {
      was is none or (now is none and not after.orders.has(number))
    })

    kept_old_notes =
      tx.keeps_rule("a note is never edited, and goes only with its order", notes_stay)
    proved require kept_old_notes
  }

  // A release also tests this on the orders that it starts with.
  fn invariants(before: State, after: State, edit checks: saved_state.Checks) {
    change = Change { before, after }
    offer_rules.check_rows(change, edit checks)
    redyeing_rules.check_rows(change, edit checks)
    roll_rules.check_rows(change, edit checks)
  }
}
