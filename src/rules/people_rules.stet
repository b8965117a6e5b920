// The rules about people's names, the customers, and who works for each.
import server/saved_state { Tx }
import ../state { Change, is_by_manager }

pub fn check_change(change: Change, edit tx: Tx) {
  Change { before, after } = change
  is_manager = is_by_manager(tx)

  own_name_only = tx.keeps_rule(
    "only a manager can set someone else's name",
    after.names.all_changes(before.names, (id, _, _) => id == tx.user_id) or is_manager,
  )
  proved require own_name_only

  managers_add_customers = tx.keeps_rule(
    "only a manager can add or rename a customer",
    after.companies.all_changes(before.companies, (_, _, _) => is_manager),
  )
  proved require managers_add_customers

  managers_link_people = tx.keeps_rule(
    "only a manager says who works for a customer",
    after.employers.all_changes(before.employers, (_, _, _) => is_manager),
  )
  proved require managers_link_people
}
