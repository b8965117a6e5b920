// The rules about measuring a redyed roll, shipping it and writing it off.
import server/saved_state { Checks, Tx }
import ../../share/matching { Band }
import ../../share/rolls { Roll, Shade }
import ../order { Happening, Order }
import ../state { Change, is_by_manager, is_by_staff }
import ./history_rules { new_lines }

pub fn check_change(change: Change, edit tx: Tx) {
  staff_redye = tx.keeps_rule(
    "only staff measure or ship a redyed roll, and only a manager writes one off",
    change.every_added(has_not_begun)
      and (is_by_staff(tx) or change.every_edit(leaves_redyeing_alone))
      and (is_by_manager(tx) or change.every_edit(writes_nothing_off)),
  )
  proved require staff_redye

  measured_at_dye_house = tx.keeps_rule(
    "only a roll at the dye house is measured again, at no more than its delivered length",
    change.every_edit(measures_only_at_dye_house),
  )
  proved require measured_at_dye_house

  departures_are_final = tx.keeps_rule(
    "only a roll at the dye house is shipped or written off, and that's final",
    change.every_edit(rolls_leave_once),
  )
  proved require departures_are_final

  departures_are_told = tx.keeps_rule(
    "the history tells of shipments and write-offs as they were",
    change.every_edit(departures_are_told_truly),
  )
  proved require departures_are_told
}

pub fn check_rows(change: Change, edit checks: Checks) {
  shipments_match = checks.keeps_rule(
    "a shipped roll matches all that the customer holds",
    change.stays_true(shipped_rolls_match),
  )
  proved require shipments_match
}

fn has_not_begun(order: Order) -> Bool {
  order.redyed.is_empty()
    and order.departed.is_empty()
    and order.shipments_made == 0
    and not order.was_settled_at_check_in
}

fn leaves_redyeing_alone(was: Order, now: Order) -> Bool {
  now.redyed == was.redyed
    and now.departed == was.departed
    and now.shipments_made == was.shipments_made
}

pub fn writes_nothing_off(was: Order, now: Order) -> Bool {
  now.departed.all((label, how) => how is not :written_off or was.departed.has(label))
}

fn is_at_dye_house(order: Order, label: Str) -> Bool {
  order.checked_in.has(label)
    and not order.departed.has(label)
    and not order.was_settled_at_check_in
}

// A measurement is never taken away either.
fn measures_only_at_dye_house(was: Order, now: Order) -> Bool {
  was.redyed.all((label, _) => now.redyed.has(label)) and now.redyed.all((label, latest) => {
    was.redyed.get(label) == latest
      or (is_at_dye_house(was, label)
        and was.rolls.any(roll => roll.label == label and latest.meters <= roll.meters))
  })
}

pub fn rolls_leave_once(was: Order, now: Order) -> Bool {
  was.departed.all((label, how) => now.departed.get(label) == how)
    and now.departed.all((label, _) => was.departed.has(label) or is_at_dye_house(was, label))
}

// A delivery note and a mail are drawn from these lines. So each roll that leaves has one, and none
// tells of a roll that didn't.
pub fn departures_are_told_truly(was: Order, now: Order) -> Bool {
  lines = new_lines(was, now)
  lines.all(line => is_true_of(line.what, was, now))
    and now.departed.all(
      (label, _) => was.departed.has(label) or lines.any(line => tells_of(line.what, label))
    )
    and (now.shipments_made == was.shipments_made or lines.any(line => line.what is :shipped(_, _)))
}

fn is_true_of(what: Happening, was: Order, now: Order) -> Bool {
  match what {
    :shipped(number, rolls) => number == now.shipments_made
      and number > was.shipments_made
      and number - 1 == was.shipments_made
      and not rolls.is_empty()
      and rolls.all(roll => {
        not was.departed.has(roll.label)
          and now.departed.get(roll.label) == some(:shipped(number))
          and now.redyed.get(roll.label) is some(latest)
          and roll.shade == latest.shade
          and roll.meters == latest.meters
      })
    :wrote_off(label, meters, _) => not was.departed.has(label)
      and now.departed.get(label) is some(:written_off)
      and now.rolls.any(roll => roll.label == label and roll.meters == meters)
    else => true
  }
}

fn tells_of(what: Happening, label: Str) -> Bool {
  match what {
    :shipped(_, rolls) => rolls.any(roll => roll.label == label)
    :wrote_off(written_off, _, _) => written_off == label
    else => false
  }
}

// Each roll that's been shipped was measured after redyeing, is within the allowed distance, and is
// within the allowed spread of every roll that the customer holds. `offer_rules.kept_rolls_match`
// compares the kept rolls with each other.
pub fn shipped_rolls_match(order: Order) -> Bool {
  if order.departed.is_empty() { return true }
  offer = order.offer else return false
  offer.answer is :accepted and order.rolls.all(roll => {
    not is_shipped(order, offer.band, roll)
      or (order.redyed.get(roll.label) is some(latest)
        and fits_beside_held(latest.shade, order, offer.band))
  })
}

fn is_shipped(order: Order, kept: Band, roll: Roll) -> Bool {
  not kept.holds(roll) and order.departed.get(roll.label) is some(:shipped(_))
}

fn fits_beside_held(shade: Shade, order: Order, kept: Band) -> Bool {
  shade.abs() <= order.limits.distance and order.rolls.all(roll => {
    held = if kept.holds(roll) {
      roll.shade
    } else if is_shipped(order, kept, roll) {
      order.redyed.get(roll.label)?.shade
    } else {
      none
    }

    other = held else return true
    (shade - other).abs() <= order.limits.spread
  })
}
