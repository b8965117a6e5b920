// The rolls that customers have agreed to send back, and checking each in as it arrives.
import fields
import server/backend { Staff, Tx, User }
import ../share/rolls { Meters }
import ./access
import ./companies
import ./order { Fabric }
import ./state { State }

pub data AwaitedRoll {
  number: Text,
  customer: Text,
  fabric: Fabric,
  label: Text,
  meters: Meters,
  shade: Int?,
}

pub AwaitedRoll is fields.Fields

// A customer gets their own.
export query awaited(user: User, db: State) -> List<AwaitedRoll> {
  access.visible_orders(db, access.viewer(db, user)).flat_map(found => {
    found.order.awaited_rolls().map(roll => AwaitedRoll {
      number: found.number,
      customer: companies.name_of(db, found.company_id),
      fabric: found.order.fabric,
      label: roll.label,
      meters: roll.meters,
      shade: roll.shade,
    })
  })
}

export mutation set_back(
  _: Staff,
  edit db: State,
  edit tx: Tx,
  number: Text,
  label: Text,
  is_back: Bool,
) {
  access.change_order(edit db, tx, number, :check_in, (order, stamp) => {
    order.set_back(label, is_back, stamp)
  })
}
