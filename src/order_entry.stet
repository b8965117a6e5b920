// Entering an order.
import calls
import server/backend { Staff, Tx }
import server/private_rows { Private }
import ../share/packing_list
import ../share/rolls { Limits, Roll }
import ./companies
import ./order { Fabric, Order, OrderNumber, Stamp }
import ./state { State }

pub data Particulars { fabric: Fabric, limits: Limits, packing_list: Text }

// Returns the number as it's saved, in capitals.
export mutation add(
  _: Staff,
  edit db: State,
  edit tx: Tx,
  particulars: Particulars,
  number: OrderNumber,
  company_id: Text,
) -> Text {
  key = number.upper_ascii()
  companies.check_exists(db, company_id)
  if db.orders.has(key) {
    fail calls.invalid("There's already an order with that number.", field: "number")
  }

  stamp = Stamp { by: tx.user_id, at: tx.now }
  entered = Order(particulars.fabric, particulars.limits, particulars.rolls(), stamp)
  db.orders.insert(key, Private(company_id, entered))
  key
}

fn Particulars.rolls(self) -> List<Roll> {
  packing_list.read(@packing_list) catch mistake {
    fail calls.invalid(mistake.message, field: "packing_list")
  }
}
