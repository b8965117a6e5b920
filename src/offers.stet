// A manager offers to take back the rolls outside the best group.
import calls { Seen }
import server/backend { Staff, Tx }
import ./access
import ./offer_mail
import ./order { Remark }
import ./orders { Version }
import ./state { State }

// The page doesn't send the group. The server works it out from what the manager was looking at.
export mutation make(_: Staff, edit db: State, edit tx: Tx, seen: Seen<Version>, message: Remark) {
  number = seen.value.id.number
  (company_id, _) = access.change_order(edit db, tx, seen.value.id, :offer, (order, stamp) => {
    seen.check_unchanged(Version(number, order))
    order.make_offer(message, stamp)
  })

  offer_mail.queue(db, edit tx, number, company_id)
}

export mutation withdraw(_: Staff, edit db: State, edit tx: Tx, seen: Seen<Version>) {
  number = seen.value.id.number
  access.change_order(edit db, tx, seen.value.id, :offer, (order, stamp) => {
    seen.check_unchanged(Version(number, order))
    order.withdraw_offer(stamp)
  })
}
