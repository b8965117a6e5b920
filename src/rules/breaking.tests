// Helpers for breaking a rule on purpose. The mutations never do, so nothing else would notice if a
// rule were weakened or removed.
import server/private_rows { Private }
import server/saved_state
import ../../share/rolls { total_meters }
import ../order { Event, Happening, Order, roll_changes }
import ../roles { Role }
import ../state { State }
import ./sample_orders { by, new_order }

// Returns the name of the first rule that the edit breaks. Alder's order starts as `was`.
pub fn try_edit(user_id: Str, role: Role, was: Order, make_edit: fn(edit State)) -> Text? {
  var before = State {}
  before.employers.put("ann", "alder")
  before.employers.put("bo", "birch")
  before.orders.put("N-1", Private("alder", was))
  var after = copy before, tx = saved_state.fake_tx(user_id, Moment.epoch(), role.rank())
  make_edit(edit after)
  saved_state.run_rules(before, after, edit tx)
  tx.broken_rule.map(error => "{error.text()}")
}

// Returns whether the rules let this person make this edit. Alder has one order, and Ann works
// there.
pub fn is_allowed(user_id: Str, role: Role, make_edit: fn(edit State)) -> Bool {
  try_edit(user_id, role, new_order(), make_edit) is none
}

// Returns the name of the first rule that's broken if this person changes Alder's order like this.
pub fn broken_rule(user_id: Str, role: Role, was: Order, now: Order) -> Text? {
  try_edit(user_id, role, was, db => db.orders.put("N-1", Private("alder", now)))
}

// An admin may do the most, so what's refused to one is refused to everyone.
pub fn broken_by(was: Order, now: Order) -> Text? { broken_rule("mia", :admin, was, now) }

// Adds a line to the history, for an edit that a test has made by hand.
pub fn recorded(user_id: Str, take order: Order, what: Happening = :changed_fabric) -> Order {
  order.history.push(Event { stamp: by(user_id), what })
  order
}

// The same, with the lines that an edit to the limits or the rolls of `was` needs.
pub fn with_lines(user_id: Str, was: Order, now: Order) -> Order {
  totals = (total_meters(was.rolls), total_meters(now.rolls))
  lines: List<Happening> = [
    :measured([]),
    :changed_limits(was.limits, now.limits),
    :corrected_rolls(totals.0, totals.1, roll_changes(was.rolls, now.rolls)),
  ]

  Order { ..now, history: now.history + lines.map(what => Event { stamp: by(user_id), what }) }
}
