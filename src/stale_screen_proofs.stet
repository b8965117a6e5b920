// Nobody decides on an order that's different from the one on their screen. Nothing here runs.
import calls { Seen }
import server/backend { Staff, Tx, User }
import ./access { Viewer }
import ./answers
import ./offers
import ./order { Message, Order, Remark }
import ./order_entry
import ./orders { Version }
import ./redyeing
import ./rules/history_rules { change_is_recorded }
import ./state { State }

// Every mutation that takes a `Seen`. Add a case for each new one.
pub type Decision =
  | accept
  | dispute(reason: Message)
  | make_offer(Staff, Remark)
  | withdraw_offer(Staff)
  | delete(Staff, reason: Message?)
  | ship(Staff, labels: List<Text>)
  | write_off(Staff, label: Text, reason: Message)

fn decide(edit db: State, edit tx: Tx, seen: Seen<Version>, decision: Decision) {
  match decision {
    :accept => answers.accept(edit db, edit tx, seen)
    :dispute(reason) => answers.dispute(edit db, edit tx, seen, reason)
    :make_offer(staff, message) => offers.make(staff, edit db, edit tx, seen, message)
    :withdraw_offer(staff) => offers.withdraw(staff, edit db, edit tx, seen)
    :delete(staff, reason) => order_entry.delete(staff, edit db, edit tx, seen, reason)
    :ship(staff, labels) => redyeing.ship(staff, edit db, edit tx, seen, labels)
    :write_off(staff, label, reason) =>
      redyeing.write_off(staff, edit db, edit tx, seen, label, reason)
  }
}

// A decision only goes through if it names the version that's saved.
pub fn old_versions_are_refused(
  edit db: State,
  edit tx: Tx,
  seen: Seen<Version>,
  decision: Decision,
) -> Bool fails nothing {
  claim result

  current = version_of(db, access.author(db, tx), seen.value.id.number)
  decide(edit db, edit tx, seen, decision) catch _ { return true }
  current == some(seen.value)
}

fn version_of(db: State, asker: Viewer, number: Str) -> Version? {
  found = access.find_order(db, asker, number) catch _ { return none }
  Version(number, found.order)
}

// A screen was drawn from `db`, and the order has since become `now` by changes that were recorded.
// If its version is the same, so is all that the decision rests on.
pub fn same_version_is_same_order(db: State, user: User, number: Str, now: Order) -> Bool
    fails nothing {
  claim result

  shown = orders.one(user, db, number) catch _ { return true }
  was = access.find_order(db, access.viewer(db, user), number) catch _ { return false }
  if not change_is_recorded(was.order, now) or Version(number, now) != shown.version { return true }
  now == was.order
    and (shown.offer, shown.rolls, shown.limits) == (now.offer, now.rolls, now.limits)
    and shown.changed_terms.map(line => line.what) == now.changed_terms().map(line => line.what)
}

// `State.rules` holds each change to this rule, so it's true across any number of them.
pub proof fn recorded_changes_add_up(first: Order, second: Order, third: Order) {
  require change_is_recorded(first, second) and change_is_recorded(second, third)
  claim change_is_recorded(first, third)
}
