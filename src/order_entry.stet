// Entering an order, and putting right a mistake in one.
import calls { Edit, Seen }
import server/backend { Staff, Tx, User }
import server/private_rows { Private }
import ../share/packing_list
import ../share/rolls { Limits, Roll }
import ./access { Found }
import ./account
import ./companies
import ./customer_mail { Deleted }
import ./order { Fabric, Message, Order, OrderId, OrderNumber, Stamp }
import ./orders { Version }
import ./state { State }

pub data Particulars { fabric: Fabric, limits: Limits, packing_list: Text }

// Returns the number as it's saved, in capitals.
export mutation add(
  _: Staff,
  edit db: State,
  edit tx: Tx,
  particulars: Particulars,
  number: OrderNumber,
  company_id: Text,
) -> Text {
  key = number.upper_ascii()
  companies.check_exists(db, company_id)
  if db.orders.has(key) {
    fail calls.invalid("There's already an order with that number.", field: "number")
  }

  stamp = Stamp { by: tx.user_id, at: tx.now }
  entered = Order(particulars.fabric, particulars.limits, particulars.rolls(), stamp)
  db.orders.insert(key, Private(company_id, entered))
  key
}

// What the form for a correction starts from.
export query particulars_of(user: User, db: State, number: Text) -> Particulars {
  Particulars(access.order_for(db, access.viewer(db, user), number, :correct).order)
}

export mutation correct(
  _: Staff,
  edit db: State,
  edit tx: Tx,
  id: OrderId,
  change: Edit<Particulars>,
) -> Particulars {
  (_, saved) = access.change_order(edit db, tx, id, :correct, (order, stamp) => {
    typed = change.over(Particulars(order))
    order.correct(typed.fabric, typed.limits, typed.rolls(), stamp)
    Particulars(order)
  })

  saved
}

// For an order that was entered under the wrong number or customer. Only one that has a complaint
// needs a reason.
export mutation delete(
  _: Staff,
  edit db: State,
  edit tx: Tx,
  seen: Seen<Version>,
  reason: Message? = none,
) {
  // The customer's mail is queued, with the reason as it was given.
  claim if succeeds
      and (old db).orders.row(seen.value.id.number) is some(stored)
      and access.open_order(access.author(old db, old tx), stored)?.complaint is not none {
    any customer_mail.queue(_, _, mailed_to, news) returned _ {
      mailed_to == stored.owner
        and news is :deleted(told)
        and told.number == seen.value.id.number
        and reason == told.reason
    }
  }

  Found { number, company_id, order: saved } =
    access.order_to_change(db, tx, seen.value.id, :correct)
  if saved.offer is not none or saved.offers_made > 0 {
    fail calls.invalid("This order has had an offer, so it stays on record.")
  }

  seen.check_unchanged(Version(number, saved))
  if saved.complaint is not none { mail_reason(db, edit tx, number, company_id, reason) }
  db.orders.remove(number)
  _ = db.notes.remove_range(:under(number))
}

fn mail_reason(db: State, edit tx: Tx, number: Str, company_id: Str, given: Message?) {
  reason = given else fail calls.invalid(
    "This order has a complaint, so give a reason for deleting it.",
    field: "reason",
  )
  if access.who_answers_for(db, tx.members, company_id).is_empty() {
    fail calls.invalid(
      "Nobody at this customer can be mailed the reason. Invite or enable someone under People first."
    )
  }

  deleted = Deleted { number, manager: account.name_of(db, tx.user_id), reason }
  customer_mail.queue(db, edit tx, company_id, :deleted(deleted))
}

fn Particulars.new(saved: Order) -> Particulars {
  Particulars {
    fabric: saved.fabric,
    limits: saved.limits,
    packing_list: packing_list.write(saved.rolls),
  }
}

fn Particulars.rolls(self) -> List<Roll> {
  packing_list.read(@packing_list) catch mistake {
    fail calls.invalid(mistake.message, field: "packing_list")
  }
}
