// The rolls that customers have agreed to send back, and checking each in as it arrives.
import fields
import server/backend { Staff, Tx, User }
import ../share/matching { Band }
import ../share/rolls { Limits, Meters }
import ./access { Found }
import ./companies
import ./order { Fabric, Order, OrderId }
import ./rules/offer_rules
import ./rules/redyeing_rules
import ./state { State }

pub data AwaitedRoll {
  order_id: OrderId,
  number: Text,
  customer: Text,
  fabric: Fabric,
  label: Text,
  meters: Meters,
  shade: Int?,
  target: Band,
}

pub AwaitedRoll is fields.Fields

// A customer gets their own.
export query awaited(user: User, db: State) -> List<AwaitedRoll> {
  access.visible_orders(db, access.viewer(db, user))
    .flat_map(found => { awaited_from(found, companies.name_of(db, found.company_id)) })
}

fn awaited_from(found: Found, customer: Str) -> List<AwaitedRoll> {
  // Nobody is asked to send back a roll that stays, or one that they haven't agreed to send.
  claim every line in result {
    found.order.offer is some(offer)
      and offer.answer is :accepted
      and any roll in found.order.rolls { roll.label == line.label and not offer.band.holds(roll) }
  }

  // `State.invariants` makes the condition true of every saved order.
  claim if offer_rules.kept_rolls_match(
    found.order.offer?.band,
    found.order.rolls,
    found.order.limits,
  ) and redyeing_rules.shipped_rolls_match(found.order) {
    every line in result { is_safe_for(line.target, found.order) }
  }

  rolls = found.order.awaited_rolls()
  if rolls.is_empty() { return [] }
  target = safe_target(found.order)
  rolls.map(roll => AwaitedRoll {
    order_id: found.order.id(found.number),
    number: found.number,
    customer,
    fabric: found.order.fabric,
    label: roll.label,
    meters: roll.meters,
    shade: roll.shade,
    target,
  })
}

fn safe_target(saved: Order) -> Band {
  claim if saved.is_accepted()
      and offer_rules.kept_rolls_match(saved.offer?.band, saved.rolls, saved.limits)
      and redyeing_rules.shipped_rolls_match(saved) {
    is_safe_for(result, saved)
  }

  target = saved.target()
  prove every roll in saved.rolls {
    if saved.place_of(roll) is :kept | :shipped(_) and saved.latest(roll).shade is some(shade) {
      saved.holds_shade(shade)
    }
  }

  target
}

// A roll that's redyed to any shade in the target is within the allowed distance. It's within the
// allowed spread of each roll that the customer holds, and of any other that's redyed.
spec fn is_safe_for(target: Band, saved: Order) -> Bool {
  Limits { distance, spread } = saved.limits
  0 <= target.lightest - target.darkest <= spread
    and every redyed in target.darkest..=target.lightest {
      -distance <= redyed <= distance and every roll in saved.rolls {
        if saved.offer is some(offer) and offer.band.holds(roll) {
          roll.shade is some(shade) and -spread <= redyed - shade <= spread
        } else if saved.departed.get(roll.label) is some(:shipped(_)) {
          saved.redyed.get(roll.label) is some(sent) and -spread <= redyed - sent.shade <= spread
        }
      }
    }
}

export mutation set_back(
  _: Staff,
  edit db: State,
  edit tx: Tx,
  id: OrderId,
  label: Text,
  is_back: Bool,
) {
  access.change_order(edit db, tx, id, :check_in, (order, stamp) => {
    order.set_back(label, is_back, stamp)
  })
}
