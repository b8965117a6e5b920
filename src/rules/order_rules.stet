// The rules about whose an order is, who enters or deletes one, and its complaint.
import server/saved_state { Tx }
import ../order { Order }
import ../state { Change, is_by_manager, is_by_staff }

pub fn check_change(change: Change, edit tx: Tx) {
  same_customer = tx.keeps_rule(
    "an order never moves to another customer",
    change.after.orders.all_changes(change.before.orders, (_, was, now) => {
      was is none or now is none or was?.owner == now?.owner
    }),
  )
  proved require same_customer

  staff_enter_and_delete = tx.keeps_rule(
    "staff enter orders, and a manager deletes one only before its first offer",
    change.every_added(_ => is_by_staff(tx))
      and change.every_removed(gone => is_by_manager(tx) and never_had_offer(gone)),
  )
  proved require staff_enter_and_delete

  only_their_own = tx.keeps_rule(
    "a customer changes only their own orders",
    is_by_staff(tx) or change.others_keep_to(tx, (_, _) => false),
  )
  proved require only_their_own

  complaints_stand =
    tx.keeps_rule("a complaint is never removed or reworded", change.every_edit(complaint_stands))
  proved require complaints_stand
}

fn never_had_offer(order: Order) -> Bool { order.offer is none and order.offers_made <= 0 }

fn complaint_stands(was: Order, now: Order) -> Bool {
  was.complaint is none or now.complaint == was.complaint
}
