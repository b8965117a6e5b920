// How an order may change. `State.rules` holds every change to these. They're written apart from
// order_changes.stet on purpose, so that a slip there breaks one of them.
import ../share/matching { Band, best_band }
import ../share/names
import ../share/rolls { Limits, Roll, are_measured, labels_differ }
import ./order { Event, Happening, Order, Stamp, roll_changes }

pub fn history_only_grows(was: Order, now: Order) -> Bool {
  was.history.size <= now.history.size and now.history[..was.history.size] == was.history
}

// A screen is known to be out of date by the length of the history, so no change may skip it.
pub fn change_is_recorded(was: Order, now: Order) -> Bool {
  now.history.size > was.history.size or now == was
}

pub fn new_lines(was: Order, now: Order) -> [Event] {
  now.history[min(was.history.size, now.history.size)..]
}

pub fn new_lines_are_by(author: Stamp, was: Order, now: Order) -> Bool {
  new_lines(was, now).all(line => line.stamp == author)
}

pub fn was_entered_by(author: Stamp, order: Order) -> Bool {
  order.history.first()?.what is some(:entered) and order.history.all(line => line.stamp == author)
}

// A manager chooses the name of someone they invite, so only the address tells who answered.
pub fn only_answers_give(address: Text?, lines: [Event]) -> Bool {
  lines.all(line => {
    if line.what is :accepted(_) | :disputed(_, _) {
      line.address == address
    } else {
      line.address is none
    }
  })
}

// The history is what both sides would point to in a quarrel. So an answer has its line, and no
// line tells of an offer or an answer that wasn't given.
pub fn offer_is_told_truly(was: Order, now: Order) -> Bool {
  lines = new_lines(was, now)
  lines.all(line => is_true_of(line.what, was, now))
    and (leaves_answer_alone(was, now)
      or lines.any(line => line.what is :accepted(_) | :disputed(_, _)))
}

fn is_true_of(what: Happening, was: Order, now: Order) -> Bool {
  (standing, answer) = (now.offer?.number, now.offer?.answer)
  match what {
    :offered(told) => now.offers_made != was.offers_made
      and now.offer is some(offer)
      and (told.number, told.message) == (offer.number, offer.message)
      and told.returned == offer.band.returned(now.rolls).map(roll => Text(roll.label))
    :accepted(number) => now.offer != was.offer and standing == number and answer is some(:accepted)
    :disputed(number, reason) =>
      now.offer != was.offer and standing == number and answer == some(:disputed(reason))
    :withdrew(number) | :canceled(number) => was.offer?.number == number and standing != number
    :measured(_) => standing is none
    else => true
  }
}

// An offer's list of changes is read from the history, so no change may be left out of that.
//
// This calls `roll_changes`, which also writes the line, so as a guard it can't notice a slip there.
// That's safe because `roll_changes` is proved against `are_changes_between`, a spec of its own.
pub fn changed_terms_are_told(was: Order, now: Order) -> Bool {
  lines = new_lines(was, now)
  (now.limits == was.limits
      or lines.any(line => line.what == :changed_limits(was.limits, now.limits)))
    and (list_same_rolls(was.rolls, now.rolls) or lines.any(line => {
      match line.what {
        :corrected_rolls(_, _, changes) => changes == roll_changes(was.rolls, now.rolls)
        :respelled_rolls(_) => roll_changes(was.rolls, now.rolls).is_empty()
        else => false
      }
    }))
}

// That list starts from such a line.
pub fn complaint_or_measurement_is_told(order: Order) -> Bool {
  (order.complaint is none and order.rolls.all(roll => roll.shade is none))
    or order.history.any(line => line.what is :complained(_) | :measured(_))
}

// Only measuring changes the measurement of a roll that's still listed, however it's now spelled.
pub fn measurements_stay(was: Order, now: Order) -> Bool {
  now.rolls == was.rolls
    or new_lines(was, now).any(line => line.what is :measured(_))
    or keep_measurements(was.rolls, now.rolls)
}

fn keep_measurements(was: [Roll], now: [Roll]) -> Bool {
  claim result == none_is_lost(was, now)

  keys = was.map(roll => names.key_of(roll.label))
  for done, roll in now {
    invariant every earlier in now[..done] { has_its_measurement(earlier, was) }

    at = keys.find(names.key_of(roll.label)) else continue
    if was[at].shade is none { continue }
    if roll.shade != was[at].shade or roll.times_measured != was[at].times_measured { return false }
  }

  true
}

pub spec fn none_is_lost(was: [Roll], now: [Roll]) -> Bool {
  opaque

  every roll in now { has_its_measurement(roll, was) }
}

pub spec fn has_its_measurement(roll: Roll, was: [Roll]) -> Bool {
  same =
    was.first_where(other => names.key_of(other.label) == names.key_of(roll.label)) else return true
  same.shade is none or (roll.shade == same.shade and roll.times_measured == same.times_measured)
}

pub fn never_had_offer(order: Order) -> Bool { order.offer is none and order.offers_made <= 0 }

pub fn has_same_rolls(was: Order, now: Order) -> Bool {
  now.rolls == was.rolls and now.limits == was.limits
}

// The fabric, the limits and the packing list are as they were, though a roll may have been
// measured.
pub fn has_same_particulars(was: Order, now: Order) -> Bool {
  now.fabric == was.fabric and now.limits == was.limits and list_same_rolls(was.rolls, now.rolls)
}

pub fn list_same_rolls(was: [Roll], now: [Roll]) -> Bool {
  now.map(roll => (roll.label, roll.meters)) == was.map(roll => (roll.label, roll.meters))
}

pub fn has_unique_labels(order: Order) -> Bool {
  claim result == labels_differ(order.rolls)

  var seen = Set<Text>()
  for at, roll in order.rolls {
    invariant labels_differ(order.rolls[..at])
    invariant every label: Text {
      seen.has(label) == any earlier in 0..at { order.rolls[earlier].label == label }
    }

    if seen.has(roll.label) { return false }
    seen.add(roll.label)
  }

  true
}

pub fn complaint_stands(was: Order, now: Order) -> Bool {
  was.complaint is none or now.complaint == was.complaint
}

// Whether it has the same offer as before, or none either time.
fn has_same_offer(was: Order, now: Order) -> Bool {
  now.offer?.number == was.offer?.number
    and now.offer?.band == was.offer?.band
    and now.offer?.message == was.offer?.message
}

// The count goes up by one with each offer, which takes that number and starts out unanswered.
// Nothing else moves it.
pub fn offers_are_counted(was: Order, now: Order) -> Bool {
  if now.offers_made <= was.offers_made {
    return now.offers_made == was.offers_made and (now.offer is none or has_same_offer(was, now))
  }

  now.offers_made - 1 == was.offers_made
    and now.offer is some(offer)
    and offer.number == now.offers_made
    and offer.answer is :waiting
}

pub fn offers_in(history: [Event]) -> Int { history.count(line => line.what is :offered(_)) }

// The history is never rewritten, so an order can't lose count of an offer that it has had.
pub fn count_matches_history(order: Order) -> Bool {
  order.offers_made == offers_in(order.history)
    and (order.offer is none
      or (order.offer?.number == order.offers_made and order.offers_made > 0))
}

// Measuring a roll always changes it, since that counts the times.
pub fn measuring_cancels_offer(was: Order, now: Order) -> Bool {
  has_same_rolls(was, now) or now.offer is none
}

pub fn leaves_offer_alone(was: Order, now: Order) -> Bool {
  has_same_offer(was, now) or (now.offer is none and not has_same_rolls(was, now))
}

pub fn new_offer_is_best(was: Order, now: Order) -> Bool {
  offer = now.offer else return true
  has_same_offer(was, now)
    or (are_measured(now.rolls) and offer.band == best_band(now.rolls, now.limits))
}

// Nobody has answered, or the answer is the one that this offer had already.
pub fn leaves_answer_alone(was: Order, now: Order) -> Bool {
  now.offer == was.offer or now.offer?.answer is none | some(:waiting)
}

// Until the offer goes or the next one replaces it, its dispute can only become an acceptance.
pub fn dispute_stands(was: Order, now: Order) -> Bool {
  was.offer?.answer is not some(:disputed(_))
    or now.offers_made != was.offers_made
    or now.offer == was.offer
    or now.offer?.answer is none | some(:accepted)
}

pub fn accepted_offer_is_final(was: Order, now: Order) -> Bool {
  was.offer?.answer is not some(:accepted) or (now.offer == was.offer and has_same_rolls(was, now))
}

pub fn only_agreed_rolls_come_back(was: Order, now: Order) -> Bool {
  now.checked_in.all(label => {
    was.checked_in.has(label)
      or (now.offer is some(offer)
        and offer.answer is :accepted
        and now.rolls.any(roll => roll.label == label and not offer.band.holds(roll)))
  })
}

// The brief's rule, tested on the rolls themselves, whatever picked them.
pub fn kept_rolls_match(band: Band?, rolls: [Roll], limits: Limits) -> Bool {
  claim if band is none { result }

  kept = (band else return true).kept(rolls)
  kept.all(roll => {
    roll.shade is some(shade)
      and shade.abs() <= limits.distance
      and kept.all(
        other => other.shade is some(other_shade) and shade - other_shade <= limits.spread
      )
  })
}
