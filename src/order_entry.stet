// Entering an order, and putting right a mistake in one.
import calls { Edit, Seen }
import server/backend { Staff, Tx, User }
import server/private_rows { Private }
import ../share/packing_list
import ../share/rolls { Limits, Roll }
import ./access
import ./companies
import ./order { Fabric, Order, OrderId, OrderNumber, Stamp }
import ./orders { Version }
import ./state { State }

pub data Particulars { fabric: Fabric, limits: Limits, packing_list: Text }

// Returns the number as it's saved, in capitals.
export mutation add(
  _: Staff,
  edit db: State,
  edit tx: Tx,
  particulars: Particulars,
  number: OrderNumber,
  company_id: Text,
) -> Text {
  key = number.upper_ascii()
  companies.check_exists(db, company_id)
  if db.orders.has(key) {
    fail calls.invalid("There's already an order with that number.", field: "number")
  }

  stamp = Stamp { by: tx.user_id, at: tx.now }
  entered = Order(particulars.fabric, particulars.limits, particulars.rolls(), stamp)
  db.orders.insert(key, Private(company_id, entered))
  key
}

// What the form for a correction starts from.
export query particulars_of(user: User, db: State, number: Text) -> Particulars {
  Particulars(access.order_for(db, access.viewer(db, user), number, :correct).order)
}

export mutation correct(
  _: Staff,
  edit db: State,
  edit tx: Tx,
  id: OrderId,
  change: Edit<Particulars>,
) -> Particulars {
  access.change_order(edit db, tx, id, :correct, (order, stamp) => {
    typed = change.over(Particulars(order))
    order.correct(typed.fabric, typed.limits, typed.rolls(), stamp)
  })

  Particulars(access.find_order(db, access.author(db, tx), id.number).order)
}

// For an order that was entered under the wrong number or customer.
export mutation delete(_: Staff, edit db: State, edit tx: Tx, seen: Seen<Version>) {
  number = seen.value.id.number
  saved = access.order_to_change(db, tx, seen.value.id, :correct).order
  if saved.offer is not none or saved.offers_made > 0 {
    fail calls.invalid("This order has had an offer, so it stays on record.")
  }

  seen.check_unchanged(Version(number, saved))
  db.orders.remove(number)
  _ = db.notes.remove_range(:under(number))
}

fn Particulars.new(saved: Order) -> Particulars {
  Particulars {
    fabric: saved.fabric,
    limits: saved.limits,
    packing_list: packing_list.write(saved.rolls),
  }
}

fn Particulars.rolls(self) -> List<Roll> {
  packing_list.read(@packing_list) catch mistake {
    fail calls.invalid(mistake.message, field: "packing_list")
  }
}
