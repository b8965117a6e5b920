// A customer accepts or disputes an offer.
import calls { Seen }
import server/backend { Tx }
import ./access
import ./account
import ./customer_mail { Answered, News }
import ./order { Message, Order }
import ./orders { Version }
import ./state { State }

export mutation accept(edit db: State, edit tx: Tx, seen: Seen<Version>) {
  (name, address) = (account.name_of(db, tx.user_id), address_of_author(tx))
  (company_id, news) = access.change_order(edit db, tx, seen.value.id, :answer, (order, stamp) => {
    check_is_what_they_saw(order, seen)
    order.accept(stamp, address)
    news_of_answer(seen.value.id.number, order, name, address)
  })

  customer_mail.queue(db, edit tx, company_id, news)
}

export mutation dispute(edit db: State, edit tx: Tx, seen: Seen<Version>, reason: Message) {
  (name, address) = (account.name_of(db, tx.user_id), address_of_author(tx))
  (company_id, news) = access.change_order(edit db, tx, seen.value.id, :answer, (order, stamp) => {
    check_is_what_they_saw(order, seen)
    order.dispute(reason, stamp, address)
    news_of_answer(seen.value.id.number, order, name, address)
  })

  customer_mail.queue(db, edit tx, company_id, news)
}

// If the offer has gone or is settled, that's more use to hear than that something has changed.
fn check_is_what_they_saw(order: Order, seen: Seen<Version>) {
  _ = order.unaccepted_offer()
  seen.check_unchanged(Version(seen.value.id.number, order))
}

fn address_of_author(tx: Tx) -> Text {
  tx.members.get(tx.user_id)?.name else panic("whoever is signed in has an account")
}

// Tells of the answer that has just been given, as the order has it.
fn news_of_answer(number: Str, order: Order, name: Str, address: Str) -> News {
  offer = order.offer else panic("an offer stands once it's answered")
  is_accepted = offer.answer is :accepted
  :answered(Answered { number, offer: offer.number, is_accepted, name, address })
}
