// A customer accepts or disputes an offer.
import calls { Seen }
import server/backend { Tx }
import ./access
import ./order { Message, Order }
import ./orders { Version }
import ./state { State }

export mutation accept(edit db: State, edit tx: Tx, seen: Seen<Version>) {
  access.change_order(edit db, tx, seen.value.id, :answer, (order, stamp) => {
    check_is_what_they_saw(order, seen)
    order.accept(stamp)
  })
}

export mutation dispute(edit db: State, edit tx: Tx, seen: Seen<Version>, reason: Message) {
  access.change_order(edit db, tx, seen.value.id, :answer, (order, stamp) => {
    check_is_what_they_saw(order, seen)
    order.dispute(reason, stamp)
  })
}

// If the offer has gone or is settled, that's more use to hear than that something has changed.
fn check_is_what_they_saw(order: Order, seen: Seen<Version>) {
  _ = order.unaccepted_offer()
  seen.check_unchanged(Version(seen.value.id.number, order))
}
