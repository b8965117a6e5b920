// These tests break each rule in `State.rules` on purpose. The mutations never do, so nothing else
// would notice if a rule were weakened or removed.
import ../share/packing_list
import ../share/rolls { Limits }
import ./order { Fabric, Stamp }

const stamp = Stamp { by: "tom", at: Moment.epoch() }

fn new_order() -> Order {
  fabric = Fabric { name: "Poplin", shade_name: "Navy", color: "#2b3f73" }
  Order(fabric, Limits { distance: 4, spread: 2 }, packing_list.read("A 40\nB 50\nC 45"), stamp)
}

// Returns whether the rules let this person make this edit. Alder has one order, and Ann works
// there.
fn is_allowed(user_id: Str, role: Role, make_edit: fn(edit State)) -> Bool {
  var before = State {}
  before.employers.put("ann", "alder")
  before.orders.put("N-1", Private("alder", new_order()))
  var after = copy before, tx = saved_state.fake_tx(user_id, Moment.epoch(), role.rank())
  make_edit(edit after)
  saved_state.run_rules(before, after, edit tx)
  tx.broken_rule is none
}

test "only a manager can set someone else's name" {
  expect is_allowed("ann", :customer, db => db.names.put("ann", "Ann"))
  expect not is_allowed("tom", each(:customer, :technician), db => db.names.put("ann", "Ann"))
  expect is_allowed("mia", :manager, db => db.names.put("ann", "Ann"))
}

test "only a manager can add or rename a customer" {
  company = Company { name: "Birch" }
  expect is_allowed("mia", :manager, db => db.companies.put("birch", company))
  expect not is_allowed("tom", :technician, db => db.companies.put("birch", company))
}

test "only a manager says who works for a customer" {
  expect is_allowed("mia", :manager, db => db.employers.put("ann", "birch"))
  expect not is_allowed("ann", each(:customer, :technician), db => db.employers.put("ann", "birch"))
}

test "an order never moves to another customer" {
  expect not is_allowed("mia", :admin, db => db.orders.put("N-1", Private("birch", new_order())))
}

test "an order's history is never rewritten" {
  var changed = new_order()
  changed.complain("It's patchy.", stamp)
  expect is_allowed("ann", :customer, db => db.orders.put("N-1", Private("alder", changed)))
  _ = changed.history.remove(0)
  expect not is_allowed("mia", :admin, db => db.orders.put("N-1", Private("alder", changed)))
}

test "only staff can change an order's rolls, measurements or limits" {
  var changed = new_order()
  if each(true, false) { changed.rolls[0].shade = 9 } else { changed.limits.spread = 0 }
  expect is_allowed("tom", :technician, db => db.orders.put("N-1", Private("alder", changed)))
  expect not is_allowed("ann", :customer, db => db.orders.put("N-1", Private("alder", changed)))
}
