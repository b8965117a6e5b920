// How an order may change. `State.rules` holds every change to these. They're written apart from
// order.stet's methods on purpose, so that a slip there breaks one of them.
import ./order { Order }

pub fn history_only_grows(was: Order, now: Order) -> Bool {
  was.history.size <= now.history.size and now.history[..was.history.size] == was.history
}

pub fn has_same_terms(was: Order, now: Order) -> Bool {
  now.rolls == was.rolls and now.limits == was.limits
}
