// The rules about offers, their answers, and what the history says of those.
import server/saved_state { Checks, Tx }
import ../../share/matching { Band, best_band }
import ../../share/rolls { Limits, Roll, are_measured }
import ../order { Event, Happening, Order }
import ../state { Change, is_by_manager }
import ./history_rules { new_lines }
import ./roll_rules { has_same_rolls }

pub fn check_change(change: Change, edit tx: Tx) {
  managers_offer = tx.keeps_rule(
    "only a manager makes or withdraws an offer",
    is_by_manager(tx) or change.every_edit(leaves_offer_alone),
  )
  proved require managers_offer

  offers_are_best = tx.keeps_rule(
    "an offer keeps the best group of fully measured rolls",
    change.every_added(added => added.offer is none) and change.every_edit(new_offer_is_best),
  )
  proved require offers_are_best

  offers_are_numbered =
    tx.keeps_rule("each offer takes the next number", change.every_edit(offers_are_counted))
  proved require offers_are_numbered

  changes_cancel = tx.keeps_rule(
    "a new measurement, roll or limit cancels the offer",
    change.every_edit(measuring_cancels_offer),
  )
  proved require changes_cancel

  customers_answer = tx.keeps_rule(
    "only the order's customer answers an offer",
    change.others_keep_to(tx, leaves_answer_alone),
  )
  proved require customers_answer

  disputes_stand =
    tx.keeps_rule("a dispute is never wiped out or reworded", change.every_edit(dispute_stands))
  proved require disputes_stand

  acceptance_is_final =
    tx.keeps_rule("an accepted offer is final", change.every_edit(accepted_offer_is_final))
  proved require acceptance_is_final

  offers_are_told = tx.keeps_rule(
    "the history tells of offers and answers as they were",
    change.every_edit(offer_is_told_truly),
  )
  proved require offers_are_told

  address = tx.members.get(tx.user_id)?.name
  answers_are_addressed = tx.keeps_rule(
    "an answer's line has its account's address, and no other has one",
    change.every_added(added => only_answers_give(address, added.history))
      and change.every_edit((was, now) => only_answers_give(address, new_lines(was, now))),
  )
  proved require answers_are_addressed
}

pub fn check_rows(change: Change, edit checks: Checks) {
  kept_rolls_are_within_limits = checks.keeps_rule(
    "an offer's kept rolls are within both limits",
    change.every_new_value(
      order => (order.offer?.band, order.rolls, order.limits),
      ((band, rolls, limits)) => kept_rolls_match(band, rolls, limits),
    ),
  )
  proved require kept_rolls_are_within_limits

  counts_agree = checks.keeps_rule(
    "an order counts the offers in its history",
    change.stays_true(count_matches_history),
  )
  proved require counts_agree
}

// ## Making an offer

// Whether it has the same offer as before, or none either time.
fn has_same_offer(was: Order, now: Order) -> Bool {
  now.offer?.number == was.offer?.number
    and now.offer?.band == was.offer?.band
    and now.offer?.message == was.offer?.message
}

fn leaves_offer_alone(was: Order, now: Order) -> Bool {
  has_same_offer(was, now) or (now.offer is none and not has_same_rolls(was, now))
}

fn new_offer_is_best(was: Order, now: Order) -> Bool {
  offer = now.offer else return true
  has_same_offer(was, now)
    or (are_measured(now.rolls) and offer.band == best_band(now.rolls, now.limits))
}

// The brief's rule, tested on the rolls themselves, whatever picked them.
pub fn kept_rolls_match(band: Band?, rolls: [Roll], limits: Limits) -> Bool {
  claim if band is none { result }

  kept = (band else return true).kept(rolls)
  kept.all(roll => {
    roll.shade is some(shade)
      and shade.abs() <= limits.distance
      and kept.all(
        other => other.shade is some(other_shade) and shade - other_shade <= limits.spread
      )
  })
}

// The count goes up by one with each offer, which takes that number and starts out unanswered.
// Nothing else moves it.
fn offers_are_counted(was: Order, now: Order) -> Bool {
  if now.offers_made <= was.offers_made {
    return now.offers_made == was.offers_made and (now.offer is none or has_same_offer(was, now))
  }

  now.offers_made - 1 == was.offers_made
    and now.offer is some(offer)
    and offer.number == now.offers_made
    and offer.answer is :waiting
}

// Measuring a roll always changes it, since that counts the times.
fn measuring_cancels_offer(was: Order, now: Order) -> Bool {
  has_same_rolls(was, now) or now.offer is none
}

// ## Answering it

// Nobody has answered, or the answer is the one that this offer had already.
fn leaves_answer_alone(was: Order, now: Order) -> Bool {
  now.offer == was.offer or now.offer?.answer is none | some(:waiting)
}

// Until the offer goes or the next one replaces it, its dispute can only become an acceptance.
fn dispute_stands(was: Order, now: Order) -> Bool {
  was.offer?.answer is not some(:disputed(_))
    or now.offers_made != was.offers_made
    or now.offer == was.offer
    or now.offer?.answer is none | some(:accepted)
}

fn accepted_offer_is_final(was: Order, now: Order) -> Bool {
  was.offer?.answer is not some(:accepted) or (now.offer == was.offer and has_same_rolls(was, now))
}

// ## The history

// The history is what both sides would point to in a quarrel. So an answer has its line, and no
// line tells of an offer or an answer that wasn't given.
fn offer_is_told_truly(was: Order, now: Order) -> Bool {
  lines = new_lines(was, now)
  lines.all(line => is_true_of(line.what, was, now))
    and (leaves_answer_alone(was, now)
      or lines.any(line => line.what is :accepted(_) | :disputed(_, _)))
}

fn is_true_of(what: Happening, was: Order, now: Order) -> Bool {
  (standing, answer) = (now.offer?.number, now.offer?.answer)
  match what {
    :offered(told) => now.offers_made != was.offers_made
      and now.offer is some(offer)
      and (told.number, told.message) == (offer.number, offer.message)
      and told.returned == offer.band.returned(now.rolls).map(roll => Text(roll.label))
    :accepted(number) => now.offer != was.offer and standing == number and answer is some(:accepted)
    :disputed(number, reason) =>
      now.offer != was.offer and standing == number and answer == some(:disputed(reason))
    :withdrew(number) | :canceled(number) => was.offer?.number == number and standing != number
    :measured(_) => standing is none
    else => true
  }
}

// A manager chooses the name of someone they invite, so only the address tells who answered.
fn only_answers_give(address: Text?, lines: [Event]) -> Bool {
  lines.all(line => {
    if line.what is :accepted(_) | :disputed(_, _) {
      line.address == address
    } else {
      line.address is none
    }
  })
}

fn offers_in(history: [Event]) -> Int { history.count(line => line.what is :offered(_)) }

// The history is never rewritten, so an order can't lose count of an offer that it has had.
pub fn count_matches_history(order: Order) -> Bool {
  order.offers_made == offers_in(order.history)
    and (order.offer is none
      or (order.offer?.number == order.offers_made and order.offers_made > 0))
}
