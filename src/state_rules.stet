// The rules that every change has to follow. order_rules.stet and redyeing_rules.stet have those
// that are about one order.
part of state

pub State is saved_state.Stored {
  keeps_members = true
  keeps_jobs = true
  staff_role = Role.technician.rank()  // The lowest rank for an export that takes `Staff`.

  // This runs after every change, whichever mutation, job or sign-up made it. If a rule is broken,
  // nothing is saved. Each `proved require` has `stet prove` show that no mutation breaks its rule.
  fn rules(before: State, after: State, edit tx: saved_state.Tx) {
    State { names, companies, employers, orders: _, notes } = after
    change = Change { before, after }
    offer_rules.check_change(change, edit tx)
    check_in_rules.check_change(change, edit tx)
    redyeing_rules.check_change(change, edit tx)
    (is_staff, is_manager) = (is_by_staff(tx), is_by_manager(tx))

    only_own_name = names.all_changes(before.names, (member_id, _, _) => member_id == tx.user_id)
    kept_names =
      tx.keeps_rule("only a manager can set someone else's name", only_own_name or is_manager)
    proved require kept_names

    only_managers = companies.all_changes(before.companies, (_, _, _) => is_manager)
    kept_companies = tx.keeps_rule("only a manager can add or rename a customer", only_managers)
    proved require kept_companies

    managers_link = employers.all_changes(before.employers, (_, _, _) => is_manager)
    kept_employers = tx.keeps_rule("only a manager says who works for a customer", managers_link)
    proved require kept_employers

    same_customer = after.orders.all_changes(before.orders, (_, was, now) => {
      was is none or now is none or was?.owner == now?.owner
    })

    kept_owners = tx.keeps_rule("an order never moves to another customer", same_customer)
    proved require kept_owners

    may_add_or_remove = change.every_added(_ => is_staff)
      and change.every_removed(gone => is_manager and order_rules.never_had_offer(gone))
    kept_orders = tx.keeps_rule(
      "staff enter orders, and a manager deletes one only before its first offer",
      may_add_or_remove,
    )
    proved require kept_orders

    only_grows = change.every_edit(order_rules.history_only_grows)
    kept_history = tx.keeps_rule("an order's history is never rewritten", only_grows)
    proved require kept_history

    staff_measure = is_staff or change.every_edit(order_rules.has_same_rolls)
    kept_rolls =
      tx.keeps_rule("only staff can change an order's rolls, measurements or limits", staff_measure)
    proved require kept_rolls

    managers_correct = is_manager or change.every_edit(order_rules.has_same_particulars)
    kept_particulars = tx.keeps_rule(
      "only a manager corrects an order's fabric, limits or packing list",
      managers_correct,
    )
    proved require kept_particulars

    only_own_orders = is_staff or change.others_keep_to(tx, (_, _) => false)
    kept_apart = tx.keeps_rule("a customer changes only their own orders", only_own_orders)
    proved require kept_apart

    complaints_stand = change.every_edit(order_rules.complaint_stands)
    kept_complaints = tx.keeps_rule("a complaint is never removed or reworded", complaints_stand)
    proved require kept_complaints

    are_recorded = change.every_edit(order_rules.change_is_recorded)
    kept_records = tx.keeps_rule("every change to an order adds to its history", are_recorded)
    proved require kept_records

    author = Stamp { by: tx.user_id, at: tx.now }
    are_signed = change.every_added(added => order_rules.was_entered_by(author, added))
      and change.every_edit((was, now) => order_rules.new_lines_are_by(author, was, now))
    kept_authors = tx.keeps_rule("the history says who made each change, and when", are_signed)
    proved require kept_authors

    terms_are_told = change.every_edit(order_rules.changed_terms_are_told)
    kept_terms =
      tx.keeps_rule("the history tells of each change to the limits or a roll", terms_are_told)
    proved require kept_terms

    shades_stay = change.every_edit(order_rules.measurements_stay)
    kept_shades = tx.keeps_rule("a roll that's still listed keeps its measurement", shades_stay)
    proved require kept_shades

    staff_write = notes.all_changes(before.notes, (_, _, _) => is_staff)
    kept_notes = tx.keeps_rule("only staff write notes", staff_write)
    proved require kept_notes

    notes_stay = notes.all_changes(before.notes, ((number, _), was, now) => {
      was is none or (now is none and not after.orders.has(number))
    })

    kept_old_notes =
      tx.keeps_rule("a note is never edited, and goes only with its order", notes_stay)
    proved require kept_old_notes
  }

  // A release also tests this on the orders that it starts with.
  fn invariants(before: State, after: State, edit checks: saved_state.Checks) {
    change = Change { before, after }
    offer_rules.check_rows(change, edit checks)
    redyeing_rules.check_rows(change, edit checks)

    labels_differ = change.stays_true(order_rules.has_unique_labels)
    kept_labels = checks.keeps_rule("each of an order's rolls has its own label", labels_differ)
    proved require kept_labels

    start_is_told = change.stays_true(order_rules.complaint_or_measurement_is_told)
    kept_start =
      checks.keeps_rule("the history tells of a complaint or a measurement", start_is_told)
    proved require kept_start
  }
}
