// The rules about an order's rolls, measurements and limits, and about correcting those.
import server/saved_state { Checks, Tx }
import ../../share/names
import ../../share/rolls { Roll, labels_differ }
import ../order { Order, roll_changes }
import ../state { Change, is_by_manager, is_by_staff }
import ./history_rules { new_lines }

pub fn check_change(change: Change, edit tx: Tx) {
  staff_measure = tx.keeps_rule(
    "only staff can change an order's rolls, measurements or limits",
    is_by_staff(tx) or change.every_edit(has_same_rolls),
  )
  proved require staff_measure

  managers_correct = tx.keeps_rule(
    "only a manager corrects an order's fabric, limits or packing list",
    is_by_manager(tx) or change.every_edit(has_same_particulars),
  )
  proved require managers_correct

  corrections_are_told = tx.keeps_rule(
    "the history tells of each change to the limits or a roll",
    change.every_edit(changed_terms_are_told),
  )
  proved require corrections_are_told

  no_measurement_is_lost = tx.keeps_rule(
    "a roll that's still listed keeps its measurement",
    change.every_edit(measurements_stay),
  )
  proved require no_measurement_is_lost
}

pub fn check_rows(change: Change, edit checks: Checks) {
  labels_are_unique = checks.keeps_rule(
    "each of an order's rolls has its own label",
    change.stays_true(has_unique_labels),
  )
  proved require labels_are_unique

  start_is_told = checks.keeps_rule(
    "the history tells of a complaint or a measurement",
    change.stays_true(complaint_or_measurement_is_told),
  )
  proved require start_is_told
}

pub fn has_same_rolls(was: Order, now: Order) -> Bool {
  now.rolls == was.rolls and now.limits == was.limits
}

// The fabric, the limits and the packing list are as they were, though a roll may have been
// measured.
fn has_same_particulars(was: Order, now: Order) -> Bool {
  now.fabric == was.fabric and now.limits == was.limits and list_same_rolls(was.rolls, now.rolls)
}

pub fn list_same_rolls(was: [Roll], now: [Roll]) -> Bool {
  now.map(roll => (roll.label, roll.meters)) == was.map(roll => (roll.label, roll.meters))
}

// An offer's list of changes is read from the history, so no change may be left out of that.
//
// This calls `roll_changes`, which also writes the line, so as a guard it can't notice a slip
// there. That's safe because `roll_changes` is proved against `are_changes_between`, a spec of its
// own.
pub fn changed_terms_are_told(was: Order, now: Order) -> Bool {
  lines = new_lines(was, now)
  (now.limits == was.limits
      or lines.any(line => line.what == :changed_limits(was.limits, now.limits)))
    and (list_same_rolls(was.rolls, now.rolls) or lines.any(line => {
      match line.what {
        :corrected_rolls(_, _, changes) => changes == roll_changes(was.rolls, now.rolls)
        :respelled_rolls(_) => roll_changes(was.rolls, now.rolls).is_empty()
        else => false
      }
    }))
}

// That list starts from such a line.
fn complaint_or_measurement_is_told(order: Order) -> Bool {
  (order.complaint is none and order.rolls.all(roll => roll.shade is none))
    or order.history.any(line => line.what is :complained(_) | :measured(_))
}

// Only measuring changes the measurement of a roll that's still listed, however it's now spelled.
fn measurements_stay(was: Order, now: Order) -> Bool {
  now.rolls == was.rolls
    or new_lines(was, now).any(line => line.what is :measured(_))
    or keep_measurements(was.rolls, now.rolls)
}

fn keep_measurements(was: [Roll], now: [Roll]) -> Bool {
  claim result == none_is_lost(was, now)

  keys = was.map(roll => names.key_of(roll.label))
  for done, roll in now {
    invariant every earlier in now[..done] { has_its_measurement(earlier, was) }

    at = keys.find(names.key_of(roll.label)) else continue
    if was[at].shade is none { continue }
    if roll.shade != was[at].shade or roll.times_measured != was[at].times_measured { return false }
  }

  true
}

pub spec fn none_is_lost(was: [Roll], now: [Roll]) -> Bool {
  opaque

  every roll in now { has_its_measurement(roll, was) }
}

pub spec fn has_its_measurement(roll: Roll, was: [Roll]) -> Bool {
  same =
    was.first_where(other => names.key_of(other.label) == names.key_of(roll.label)) else return true
  same.shade is none or (roll.shade == same.shade and roll.times_measured == same.times_measured)
}

fn has_unique_labels(order: Order) -> Bool {
  claim result == labels_differ(order.rolls)

  var seen = Set<Text>()
  for at, roll in order.rolls {
    invariant labels_differ(order.rolls[..at])
    invariant every label: Text {
      seen.has(label) == any earlier in 0..at { order.rolls[earlier].label == label }
    }

    if seen.has(roll.label) { return false }
    seen.add(roll.label)
  }

  true
}
