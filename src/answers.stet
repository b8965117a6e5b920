// A customer accepts or disputes an offer.
import calls { Seen }
import server/backend { Tx }
import ./access
import ./order { Message, Order }
import ./orders { Version }
import ./state { State }

export mutation accept(edit db: State, edit tx: Tx, seen: Seen<Version>) {
  address = address_of_author(tx)
  access.change_order(edit db, tx, seen.value.id, :answer, (order, stamp) => {
    check_is_what_they_saw(order, seen)
    order.accept(stamp, address)
  })
}

export mutation dispute(edit db: State, edit tx: Tx, seen: Seen<Version>, reason: Message) {
  address = address_of_author(tx)
  access.change_order(edit db, tx, seen.value.id, :answer, (order, stamp) => {
    check_is_what_they_saw(order, seen)
    order.dispute(reason, stamp, address)
  })
}

// If the offer has gone or is settled, that's more use to hear than that something has changed.
fn check_is_what_they_saw(order: Order, seen: Seen<Version>) {
  _ = order.unaccepted_offer()
  seen.check_unchanged(Version(seen.value.id.number, order))
}

fn address_of_author(tx: Tx) -> Text {
  tx.members.get(tx.user_id)?.name else panic("whoever is signed in has an account")
}
