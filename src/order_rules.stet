// How an order may change. `State.rules` holds every change to these. They're written apart from
// order_changes.stet on purpose, so that a slip there breaks one of them.
import ../share/names
import ../share/rolls { Roll, labels_differ }
import ./order { Event, Order, Stamp, roll_changes }

pub fn history_only_grows(was: Order, now: Order) -> Bool {
  was.history.size <= now.history.size and now.history[..was.history.size] == was.history
}

// A screen is known to be out of date by the length of the history, so no change may skip it.
pub fn change_is_recorded(was: Order, now: Order) -> Bool {
  now.history.size > was.history.size or now == was
}

pub fn new_lines(was: Order, now: Order) -> [Event] {
  now.history[min(was.history.size, now.history.size)..]
}

pub fn new_lines_are_by(author: Stamp, was: Order, now: Order) -> Bool {
  new_lines(was, now).all(line => line.stamp == author)
}

pub fn was_entered_by(author: Stamp, order: Order) -> Bool {
  order.history.first()?.what is some(:entered) and order.history.all(line => line.stamp == author)
}

// An offer's list of changes is read from the history, so no change may be left out of that.
//
// This calls `roll_changes`, which also writes the line, so as a guard it can't notice a slip there.
// That's safe because `roll_changes` is proved against `are_changes_between`, a spec of its own.
pub fn changed_terms_are_told(was: Order, now: Order) -> Bool {
  lines = new_lines(was, now)
  (now.limits == was.limits
      or lines.any(line => line.what == :changed_limits(was.limits, now.limits)))
    and (list_same_rolls(was.rolls, now.rolls) or lines.any(line => {
      match line.what {
        :corrected_rolls(_, _, changes) => changes == roll_changes(was.rolls, now.rolls)
        :respelled_rolls(_) => roll_changes(was.rolls, now.rolls).is_empty()
        else => false
      }
    }))
}

// That list starts from such a line.
pub fn complaint_or_measurement_is_told(order: Order) -> Bool {
  (order.complaint is none and order.rolls.all(roll => roll.shade is none))
    or order.history.any(line => line.what is :complained(_) | :measured(_))
}

// Only measuring changes the measurement of a roll that's still listed, however it's now spelled.
pub fn measurements_stay(was: Order, now: Order) -> Bool {
  now.rolls == was.rolls
    or new_lines(was, now).any(line => line.what is :measured(_))
    or keep_measurements(was.rolls, now.rolls)
}

fn keep_measurements(was: [Roll], now: [Roll]) -> Bool {
  claim result == none_is_lost(was, now)

  keys = was.map(roll => names.key_of(roll.label))
  for done, roll in now {
    invariant every earlier in now[..done] { has_its_measurement(earlier, was) }

    at = keys.find(names.key_of(roll.label)) else continue
    if was[at].shade is none { continue }
    if roll.shade != was[at].shade or roll.times_measured != was[at].times_measured { return false }
  }

  true
}

pub spec fn none_is_lost(was: [Roll], now: [Roll]) -> Bool {
  opaque

  every roll in now { has_its_measurement(roll, was) }
}

pub spec fn has_its_measurement(roll: Roll, was: [Roll]) -> Bool {
  same =
    was.first_where(other => names.key_of(other.label) == names.key_of(roll.label)) else return true
  same.shade is none or (roll.shade == same.shade and roll.times_measured == same.times_measured)
}

pub fn never_had_offer(order: Order) -> Bool { order.offer is none and order.offers_made <= 0 }

pub fn has_same_rolls(was: Order, now: Order) -> Bool {
  now.rolls == was.rolls and now.limits == was.limits
}

// The fabric, the limits and the packing list are as they were, though a roll may have been
// measured.
pub fn has_same_particulars(was: Order, now: Order) -> Bool {
  now.fabric == was.fabric and now.limits == was.limits and list_same_rolls(was.rolls, now.rolls)
}

pub fn list_same_rolls(was: [Roll], now: [Roll]) -> Bool {
  now.map(roll => (roll.label, roll.meters)) == was.map(roll => (roll.label, roll.meters))
}

pub fn has_unique_labels(order: Order) -> Bool {
  claim result == labels_differ(order.rolls)

  var seen = Set<Text>()
  for at, roll in order.rolls {
    invariant labels_differ(order.rolls[..at])
    invariant every label: Text {
      seen.has(label) == any earlier in 0..at { order.rolls[earlier].label == label }
    }

    if seen.has(roll.label) { return false }
    seen.add(roll.label)
  }

  true
}

pub fn complaint_stands(was: Order, now: Order) -> Bool {
  was.complaint is none or now.complaint == was.complaint
}
