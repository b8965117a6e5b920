// A customer accepts or disputes an offer.
import calls { Seen }
import server/backend { Tx }
import ./access
import ./account
import ./customer_mail { Answered }
import ./order { Message, Order }
import ./orders { Version }
import ./state { State }

export mutation accept(edit db: State, edit tx: Tx, seen: Seen<Version>) {
  address = address_of_author(tx)
  access.change_order(edit db, tx, seen.value.id, :answer, (order, stamp) => {
    check_is_what_they_saw(order, seen)
    order.accept(stamp, address)
  })

  mail_answer(db, edit tx, seen.value.id.number, address)
}

export mutation dispute(edit db: State, edit tx: Tx, seen: Seen<Version>, reason: Message) {
  address = address_of_author(tx)
  access.change_order(edit db, tx, seen.value.id, :answer, (order, stamp) => {
    check_is_what_they_saw(order, seen)
    order.dispute(reason, stamp, address)
  })

  mail_answer(db, edit tx, seen.value.id.number, address)
}

// If the offer has gone or is settled, that's more use to hear than that something has changed.
fn check_is_what_they_saw(order: Order, seen: Seen<Version>) {
  _ = order.unaccepted_offer()
  seen.check_unchanged(Version(seen.value.id.number, order))
}

fn address_of_author(tx: Tx) -> Text {
  tx.members.get(tx.user_id)?.name else panic("whoever is signed in has an account")
}

// Tells of the answer that has just been saved.
fn mail_answer(db: State, edit tx: Tx, number: Str, address: Str) {
  found = access.find_order(db, access.author(db, tx), number)
  offer = found.order.offer else panic("an offer stands once it's answered")
  answered = Answered {
    number,
    offer: offer.number,
    is_accepted: offer.answer is :accepted,
    name: account.name_of(db, tx.user_id),
    address,
  }

  customer_mail.queue(db, edit tx, found.company_id, :answered(answered))
}
