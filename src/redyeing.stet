// The rolls that are at the dye house, which the staff measure once they're redyed, and then ship
// again or write off.
import calls { Seen }
import fields
import server/backend { Staff, Tx, User }
import ../share/matching { Band }
import ../share/rolls { Meters }
import ./access { Found }
import ./companies
import ./customer_mail { News, Shipped, WrittenOff }
import ./order { Fabric, Finding, Message, Order, OrderId, RedyedReading }
import ./orders { Version }
import ./state { State }

// Its length and its shade are the latest.
pub data RollToRedye {
  number: Text,
  customer: Text,
  fabric: Fabric,
  label: Text,
  meters: Meters,
  shade: Int?,
  target: Band,
  passing_range: Band,
  finding: Finding,
}

pub RollToRedye is fields.Fields

export query list(staff: Staff, db: State) -> List<RollToRedye> {
  access.visible_orders(db, access.viewer(db, User.of_staff(staff)))
    .flat_map(found => rolls_to_redye(db, found))
}

fn rolls_to_redye(db: State, found: Found) -> List<RollToRedye> {
  Found { number, company_id, order: saved } = found
  if not saved.has_rolls_at_dye_house() { return [] }
  (target, passing_range) = (saved.target(), saved.passing_range())
  saved.rolls.filter(roll => saved.place_of(roll) is :at_dye_house).map(roll => RollToRedye {
    number,
    customer: companies.name_of(db, company_id),
    fabric: saved.fabric,
    label: roll.label,
    meters: saved.latest(roll).meters,
    shade: saved.latest(roll).shade,
    target,
    passing_range,
    finding: saved.finding(roll, passing_range),
  })
}

export mutation measure(
  _: Staff,
  edit db: State,
  edit tx: Tx,
  id: OrderId,
  readings: List<RedyedReading>,
) {
  access.change_order(edit db, tx, id, :measure, (order, stamp) => {
    if order.unsaved_redyed(readings) is some(unsaved) { order.measure_redyed(unsaved, stamp) }
  })
}

export mutation ship(
  _: Staff,
  edit db: State,
  edit tx: Tx,
  seen: Seen<Version>,
  labels: List<Text>,
) {
  claim if succeeds and (old db).orders.row(seen.value.id.number) is some(stored) {
    any customer_mail.queue(_, _, mailed_to, news) returned _ {
      mailed_to == stored.owner and news is :shipped(told) and told.number == seen.value.id.number
    }
  }

  number = seen.value.id.number
  (company_id, news) = access.change_order(edit db, tx, seen.value.id, :ship, (order, stamp) => {
    seen.check_unchanged(Version(number, order))
    order.ship(labels, stamp)
    news_of_departure(number, order)
  })

  customer_mail.queue(db, edit tx, company_id, news)
}

export mutation write_off(
  _: Staff,
  edit db: State,
  edit tx: Tx,
  seen: Seen<Version>,
  label: Text,
  reason: Message,
) {
  claim if succeeds and (old db).orders.row(seen.value.id.number) is some(stored) {
    any customer_mail.queue(_, _, mailed_to, news) returned _ {
      mailed_to == stored.owner
        and news is :written_off(told)
        and told.number == seen.value.id.number
        and told.label == label
        and told.reason == reason
    }
  }

  number = seen.value.id.number
  (company_id, news) = access.change_order(
    edit db,
    tx,
    seen.value.id,
    :write_off,
    (order, stamp) => {
      seen.check_unchanged(Version(number, order))
      order.write_off(label, reason, stamp)
      news_of_departure(number, order)
    },
  )

  customer_mail.queue(db, edit tx, company_id, news)
}

// Tells of the shipment or the write-off that has just been made, as the history has it.
fn news_of_departure(number: Str, order: Order) -> News {
  match order.history.last()?.what {
    some(:shipped(shipment, rolls)) => :shipped(Shipped { number, shipment, rolls })
    some(:wrote_off(label, meters, reason)) =>
      :written_off(WrittenOff { number, label, meters, reason })
    else => panic("a shipment or a write-off has its line")
  }
}
