// The rules about every line of an order's history. What a line has to say of an offer, a
// correction or a shipment is among the rules about that.
import server/saved_state { Tx }
import ../order { Event, Order, Stamp }
import ../state { Change }

pub fn check_change(change: Change, edit tx: Tx) {
  never_rewritten =
    tx.keeps_rule("an order's history is never rewritten", change.every_edit(history_only_grows))
  proved require never_rewritten

  changes_are_recorded = tx.keeps_rule(
    "every change to an order adds to its history",
    change.every_edit(change_is_recorded),
  )
  proved require changes_are_recorded

  author = Stamp { by: tx.user_id, at: tx.now }
  lines_are_signed = tx.keeps_rule(
    "the history says who made each change, and when",
    change.every_added(added => was_entered_by(author, added))
      and change.every_edit((was, now) => new_lines_are_by(author, was, now)),
  )
  proved require lines_are_signed
}

fn history_only_grows(was: Order, now: Order) -> Bool {
  was.history.size <= now.history.size and now.history[..was.history.size] == was.history
}

// A screen is known to be out of date by the length of the history, so no change may skip it.
pub fn change_is_recorded(was: Order, now: Order) -> Bool {
  now.history.size > was.history.size or now == was
}

pub fn new_lines(was: Order, now: Order) -> [Event] {
  now.history[min(was.history.size, now.history.size)..]
}

fn new_lines_are_by(author: Stamp, was: Order, now: Order) -> Bool {
  new_lines(was, now).all(line => line.stamp == author)
}

fn was_entered_by(author: Stamp, order: Order) -> Bool {
  order.history.first()?.what is some(:entered) and order.history.all(line => line.stamp == author)
}
